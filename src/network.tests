import ./order { Timeline }
import ./record { Boxes }
import ./samples { receipt }

type Who = Int where 0 <= it < 3
type Action = enter(Who) | crash(Who) | restart(Who) | connect(Who, Bool) | tick | sync

test "whatever fails, every node ends with each record once, in the same timeline" (
  actions: List<Action>,
  faults: Faults,
  seed: Int,
) {
  var network = Network(3, faults, seed), entered = List<Boxes>()
  for action in [Action.enter(0), :enter(1), :enter(2), :tick] + actions {
    match action {
      :enter(who) => if network.devices[who].is_running {
        network.enter(who, receipt(Boxes(entered.size)))
        entered.push(Boxes(entered.size))
      }
      :crash(who) => network.crash(who)
      :restart(who) => network.restart(who)
      :connect(who, is_online) => network.set_online(who, is_online)
      :tick => network.tick()
      :sync => network.sync()
    }
  }

  network.heal()
  for device in network.devices {
    expect device.node.journal.records.map(record => record.entry.boxes).sorted() == entered
    expect Timeline.of(device.node.journal) == Timeline.of(network.devices[0].node.journal)
  }
}

test "an offline node hears nothing, and its earlier records travel by way of others" {
  var network = Network(3, Faults { loss: 50, repeats: 50 }, 1)
  network.set_online(2, false)
  network.enter(0, receipt(1))
  network.sync()
  expect network.devices[2].node.journal.held() == [0, 0, 0]
  network.set_online(0, false)
  network.enter(0, receipt(2))
  network.set_online(2, true)
  network.sync()
  expect network.devices[2].node.journal.held() == [1, 0, 0]
}

test "a crash loses only what arrived in the last tick" {
  ticks = each(1, 2)
  var network = Network(2, Faults {}, 1)
  network.enter(0, receipt(1))
  for _ in 0..ticks { network.tick() }
  network.crash(1)
  expect network.devices[1].node.journal.records.size == ticks - 1
  expect network.totals.forgotten == 2 - ticks
}

test "packets are lost and repeated about as often as asked" {
  var network = Network(2, Faults { loss: 30, repeats: 10 }, 1)
  for _ in 0..5_000 { network.tick() }
  expect network.totals.sent == 10_000
  expect 900 < network.totals.repeated < 1_100 and 3_100 < network.totals.lost < 3_500
}

test "a node that's offline or has crashed sends nothing" {
  var network = Network(2, Faults {}, 1)
  if each(true, false) { network.set_online(0, false) } else { network.crash(0) }
  network.tick()
  expect network.totals.sent == 1 and network.totals.lost == 1
}

test "a packet is late by anything up to the longest delay" {
  var network = Network(2, Faults { max_delay: 3 }, 1)
  for _ in 0..100 {
    network.send(Packet { from: 0, to: 1, message: :request([0, 0]) })
  }

  expect network.in_flight.keys().sorted() == [0, 1, 2, 3]
}
