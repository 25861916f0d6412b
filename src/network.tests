import ./fleet { Fleet }
import ./order { Timeline }
import ./record { Boxes }
import ./samples { receipt }

type Who = Int where 0 <= it < 3
type Action = enter(Who) | crash(Who) | restart(Who) | connect(Who, Bool) | tick | sync

// Each record has its own number of boxes, which is added to `entered`.
fn Network.act(edit self, action: Action, edit entered: List<Boxes>) {
  match action {
    :enter(who) => if @devices[who].is_running {
      @enter(who, receipt(Boxes(entered.size)))
      entered.push(Boxes(entered.size))
    }
    :crash(who) => @crash(who)
    :restart(who) => @restart(who)
    :connect(who, is_online) => @set_online(who, is_online)
    :tick => @tick()
    :sync => @sync()
  }
}

test "whatever fails, every node ends with each record once, in the same timeline" (
  actions: List<Action>,
  faults: Faults,
  seed: Int,
) {
  var network = Network(Fleet { scanners: 3 }, faults, seed), entered = List<Boxes>()
  for action in [Action.enter(0), :enter(1), :enter(2), :tick] + actions {
    network.act(action, edit entered)
  }

  network.heal()
  for device in network.devices {
    expect device.node.journal.records.map(record => record.entry().boxes).sorted() == entered
    expect Timeline.of(device.node.journal) == Timeline.of(network.devices[0].node.journal)
  }
}

test "an offline node hears nothing, and its earlier records travel by way of others" {
  var network = Network(Fleet { scanners: 3 }, Faults { loss: 50, repeats: 50 }, 1)
  network.set_online(2, false)
  network.enter(0, receipt(1))
  network.sync()
  expect network.devices[2].node.journal.held() == [0, 0, 0]
  network.set_online(0, false)
  network.enter(0, receipt(2))
  network.set_online(2, true)
  network.sync()
  expect network.devices[2].node.journal.held() == [1, 0, 0]
}

test "a crash loses only what arrived in the last tick" {
  ticks = each(1, 2)
  var network = Network(Fleet { scanners: 2 }, Faults {}, 1)
  network.enter(0, receipt(1))
  for _ in 0..ticks { network.tick() }
  network.crash(1)
  expect network.devices[1].node.journal.records.size == ticks - 1
  expect network.totals.forgotten == 2 - ticks
}

test "packets are lost and repeated about as often as asked" {
  var network = Network(Fleet { scanners: 2 }, Faults { loss: 30, repeats: 10 }, 1)
  for _ in 0..5_000 { network.tick() }
  expect network.totals.sent == 10_000
  expect 900 < network.totals.repeated < 1_100 and 3_100 < network.totals.lost < 3_500
}

test "a node that's offline or has crashed sends nothing" {
  var network = Network(Fleet { scanners: 2 }, Faults {}, 1)
  if each(true, false) { network.set_online(0, false) } else { network.crash(0) }
  network.tick()
  expect network.totals.sent == 1 and network.totals.lost == 1
}

test "a packet is late by anything up to the longest delay" {
  var network = Network(Fleet { scanners: 2 }, Faults { max_delay: 3 }, 1)
  for _ in 0..100 {
    network.send(Packet { from: 0, to: 1, message: :request([0, 0]) })
  }

  expect network.in_flight.keys().sorted() == [0, 1, 2, 3]
}

type Change = replace(Who) | other(Action)
type Changes = List<Change> where it.size <= 40

fn Network.boxes_on(self, who: Scanner) -> List<Boxes> {
  @devices[who].node.journal.records.map(record => record.entry().boxes).sorted()
}

// Each spare records at once, before it can know how many records the old scanner made.
test "after a sync, a spare holds what the others do, and no record is lost unnoticed" (
  changes: Changes,
  faults: Faults,
  seed: Int,
) {
  spares: List<Scanner> =
    changes.filter_map(change => if change is :replace(who) { Scanner(who) } else { none })
  var network = Network(Fleet { scanners: 3, spares }, faults, seed), entered = List<Boxes>()
  for change in changes {
    match change {
      :replace(who) => {
        network.replace(who)
        network.act(:enter(who), edit entered)
      }
      :other(action) => network.act(action, edit entered)
    }

    if change is not :other(:sync) { continue }
    reachable = [0, 1, 2].filter(who => network.devices[who].is_reachable())
    for who in reachable {
      expect network.boxes_on(who) == network.boxes_on(reachable[0])
    }
  }

  network.heal()
  for who in 0..3 {
    expect (network.boxes_on(who) == entered) == (network.last_loss() is none)
  }
}

test "a spare that records at once hides none of the old scanner's records" (
  faults: Faults,
  seed: Int,
) {
  var network = Network(Fleet { scanners: 3, spares: [1, 1] }, faults, seed)
  var entered = List<Boxes>()
  network.act(:enter(1), edit entered)
  for _ in 0..2 {
    network.sync()
    network.replace(1)
    network.act(:enter(1), edit entered)
  }

  network.sync()
  for who in 0..3 { expect network.boxes_on(who) == [0, 1, 2] }
}

test "healing ends on the first tick when nothing is lost and all are in sync" (
  faults: Faults,
  ticks: u8,
  seed: Int,
) {
  var network = Network(Fleet { scanners: 3, spares: [1] }, faults, seed)
  network.enter(1, receipt(7))
  for _ in 0..ticks { network.tick() }
  network.replace(1)

  var patient = copy network
  network.heal()
  while patient.totals.ticks < network.totals.ticks {
    expect not (patient.is_in_sync() and patient.boxes_on(0) == [7])
    patient.tick()
  }

  expect patient.is_in_sync() and patient.totals == network.totals
}
