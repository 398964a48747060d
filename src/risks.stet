// Which blackouts an `accept` line excuses.
import ./flow { Scenario }
import ./room { DeviceId, Room }
import ./rules

pub fn is_accepted(room: Room, scenario: Scenario, device: DeviceId) -> Bool {
  claim result == rules.is_accepted_blackout(room, scenario, device)

  top = room.devices[device].accepted_up_to else return false
  if not flow.is_dark(room, scenario, device) { return false }
  match scenario {
    :normal => false

    // Both of these failures leave the device dark, so both nodes are on its normal path, where the
    // one that's declared later is below the other.
    :node_fails(node) => node >= top
    :supply_fails(failed_device, _) => failed_device == device
  }
}

pub fn count_accepted_failures(room: Room, device: DeviceId) -> Int {
  claim result == rules.accepted_failure_count(room, device)

  if room.devices[device].accepted_up_to is none { return 0 }
  path = room.cord_path(none, device, :first)
  upstream = path.count(node => is_accepted(room, :node_fails(node), device))

  // A second power supply's failure leaves the first one working.
  if is_accepted(room, :supply_fails(device, :first), device) { upstream + 1 } else { upstream }
}
