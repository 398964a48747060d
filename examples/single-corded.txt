continuous 80%
feeds A B
breaker rack-a 20A from A
breaker rack-b 20A from B
transfer ats 15A from rack-a rack-b
device web 6A on rack-a rack-b
device kvm 2A on ats
device mgmt 250mA on rack-b
accept mgmt up to B
accept kvm up to ats
