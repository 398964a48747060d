import ./figures
import ./fixtures { room_of }

// The nodes are A, B, panel, a1, a2 and b1, in that order.
const wiring = """
  continuous 80%
  feeds A B
  breaker panel 100A from A
  breaker a1 20A from panel
  breaker a2 20A from panel
  breaker b1 20A from B

  """
const feed_a = 0
const panel = 2
const a1 = 3
const a2 = 4

fn Network.milliamps(self, scenario: Scenario) -> List<Int> {
  var loads = copy @normal_loads
  for node, shift in @shifts(scenario) { loads[node] += shift }
  loads.map(load => current.to_milliamps(load, @room.voltage))
}

test "a server splits its draw, and pulls it all from the side that survives" {
  network = Network(room_of(wiring + "device web 1000mA on a1 b1"))
  expect network.milliamps(:normal) == [500, 500, 500, 500, 0, 500]
  expect network.milliamps(:node_fails(each(feed_a, panel, a1))) == [0, 1000, 0, 0, 0, 1000]
  expect network.milliamps(:node_fails(a2)) == network.milliamps(:normal)
  expect network.milliamps(:supply_fails(0, :second)) == [1000, 0, 1000, 1000, 0, 0]
  expect network.dark_devices(:node_fails(each(0..6))).is_empty()
  expect network.dark_devices(:supply_fails(0, each(Cord.all))).is_empty()
}

test "an odd draw counts once where its cords meet" {
  network = Network(room_of(wiring + "device web 1001mA on a1 a2"))
  expect network.milliamps(:normal) == [1001, 0, 1001, 501, 501, 0]
  expect network.milliamps(:node_fails(a1)) == [1001, 0, 1001, 0, 1001, 0]
  expect network.milliamps(:node_fails(panel)) == [0, 0, 0, 0, 0, 0]
  expect network.dark_devices(:node_fails(each(feed_a, panel))) == [0]
}

test "two cords in one breaker survive a supply's failure, but not the breaker's" {
  network = Network(room_of(wiring + "device web 1001mA on a1 a1"))
  expect network.milliamps(:supply_fails(0, each(Cord.all))) == [1001, 0, 1001, 1001, 0, 0]
  expect network.dark_devices(:supply_fails(0, :first)).is_empty()
  expect network.dark_devices(:node_fails(a1)) == [0]
}

test "a device with one cord goes dark with its supply" {
  network = Network(room_of(wiring + "device web 1A on a1 b1\ndevice kvm 300mA on a2"))
  expect network.milliamps(:normal) == [800, 500, 800, 500, 300, 500]
  expect network.milliamps(:supply_fails(1, :first)) == [500, 500, 500, 500, 0, 500]
  expect network.dark_devices(:supply_fails(1, :first)) == [1]
}

test "the largest draw shifts without overflow" {
  most = figures.max_milliamps
  network = Network(room_of(wiring + "device web {most}mA on a1 a2\n{each("", "voltage 1000V")}"))
  expect network.milliamps(:node_fails(a2)) == [most, 0, most, most, 0, 0]
}
