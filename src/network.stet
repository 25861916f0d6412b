// Runs the nodes on a simulated network, which loses, repeats, delays and reorders their packets.
// Its ticks have nothing to do with the minutes in records.
import random
import ./fleet { Fleet }
import ./node { Node, Packet }
import ./record { Content, Record, Scanner, Serial }

// A network that lost everything could never bring the nodes together.
pub type Percent = Int where 0 <= it <= 99

pub data Faults { loss: Percent = 0, repeats: Percent = 0, max_delay: u8 = 0 }

pub data Totals {
  ticks: Int = 0,
  sent: Int = 0,
  lost: Int = 0,
  repeated: Int = 0,
  crashes: Int = 0,
  forgotten: Int = 0,  // records that a crash dropped before they were saved
  replaced: Size = 0,
}

pub data Device { node: Node, is_running: Bool = true, is_online: Bool = true }

fn Device.is_reachable(self) -> Bool { @is_running and @is_online }

// What a device had made and held when it was replaced. No node can fetch records from here.
data Retired { serial: Serial, made: List<Record>, held: List<Size> }

pub type Network {
  pub readonly devices: List<Device>,
  pub readonly totals: Totals = Totals {},
  in_flight: Map<Int, List<Packet>> = Map(),  // by the tick when they arrive
  retired: List<Retired> = [],
  fleet: Fleet,
  faults: Faults,
  rng: random.Rng,
}
  claim @devices.size == @fleet.scanners and @totals.replaced == @retired.size

  // The next spare's serial isn't in use.
  claim every device in @devices { device.node.serial < @fleet.scanners + @retired.size }

  // Whatever the network does, each device still has all that it had saved, until it's replaced.
  claim every method {
    keeps_saved(old @devices, @devices)
      and (@totals.replaced > old @totals.replaced or are_same_devices(old @devices, @devices))
  }

spec fn keeps_saved(before: [Device], after: [Device]) -> Bool {
  after.size == before.size and every scanner, device in before {
    node = after[scanner].node
    node.serial != device.node.serial or node.has_saved_all_of(device.node)
  }
}

spec fn are_same_devices(before: [Device], after: [Device]) -> Bool {
  after.size == before.size
    and every scanner, device in before { after[scanner].node.serial == device.node.serial }
}

pub fn Network.new(fleet: Fleet, faults: Faults, seed: Int) -> Network {
  devices = List.filled_by(fleet.scanners, serial => Device { node: Node(serial, fleet) })
  Network { devices, fleet, faults, rng: random.new(seed) }
}

pub fn Network.enter(edit self, scanner: Scanner, take content: Content) {
  require @devices[scanner].is_running
  claim @devices[scanner].node.saved == old @devices[scanner].node.journal.records.size + 1
  claim @devices[scanner].node.journal.records[@devices[scanner].node.saved - 1].content == content

  @devices[scanner].node.enter(content)
}

pub fn Network.set_online(edit self, scanner: Scanner, is_online: Bool) {
  @devices[scanner].is_online = is_online
}

pub fn Network.crash(edit self, scanner: Scanner) {
  edit device = @devices[scanner]
  @totals.crashes += 1
  @totals.forgotten += device.node.journal.records.size - device.node.saved
  device.node.crash()
  device.is_running = false
}

pub fn Network.restart(edit self, scanner: Scanner) { @devices[scanner].is_running = true }

fn Network.next_spare(self) -> Serial { @fleet.spare_after(@retired.size) }

// Puts the next spare in the scanner's place.
pub fn Network.replace(edit self, scanner: Scanner) {
  require @fleet.scanner_of(@next_spare()) == scanner
  claim @devices[scanner].is_running and @devices[scanner].is_online
  claim @devices[scanner].node.journal.records.is_empty()
  claim @devices[scanner].node.serial == @fleet.scanners + old @retired.size
  claim every other, device in old @devices { other == scanner or @devices[other] == device }
  claim @totals == Totals { ..old @totals, replaced: @totals.replaced }
  claim @totals.replaced == old @totals.replaced + 1

  spare = Node(@next_spare(), @fleet)
  broken = @devices[scanner].node
  @retired.push(Retired {
    serial: broken.serial,
    made: broken.made_after(0),
    held: broken.journal.held(),
  })

  @devices[scanner] = Device { node: spare }
  @totals.replaced += 1
}

// The last replacement, counting from 0, to have thrown away a record that no node holds now.
pub fn Network.last_loss(self) -> Size? {
  @retired.find_last_where(retired => {
    any serial, held in retired.held {
      @devices.all(device => device.node.journal.positions[serial].size < held)
    }
  })
}

// The records that the reporter lacks, of those made by a spare or by a device that was replaced.
pub fn Network.overdue_at(self, reporter: Scanner) -> List<Record> {
  held = @devices[reporter].node.journal.held()
  var overdue = List<Record>()
  for retired in @retired { overdue.extend(retired.made[held[retired.serial]..]) }
  for device in @devices {
    serial = device.node.serial
    if @fleet.is_spare(serial) { overdue.append(device.node.made_after(held[serial])) }
  }

  overdue
}

// Nodes save at the start of a tick, so a crash loses whatever arrived in the last one.
pub fn Network.tick(edit self) {
  @totals.ticks += 1
  for scanner in 0..@devices.size {
    if @devices[scanner].is_running { @devices[scanner].node.save() }
    if not @devices[scanner].is_reachable() { continue }
    if @devices[scanner].node.ask_next_peer() is some(request) { @send(request) }
  }

  // A reply that isn't delayed arrives in the same tick as its request.
  while @in_flight.swap_remove(@totals.ticks) is some(due) {
    for packet in due { @deliver(packet) }
  }
}

// Ticks until the nodes that can reach each other have saved the same records.
pub fn Network.sync(edit self) {
  claim every first in @devices {
    every second in @devices {
      if first.is_running and first.is_online and second.is_running and second.is_online {
        first.node.journal.held() == second.node.journal.held()
      }
    }
  }

  while not @is_in_sync() { @tick() }
}

// Brings every node back, and syncs them. A record that's still missing then is lost for good.
pub fn Network.heal(edit self) {
  for scanner in 0..@devices.size {
    @restart(scanner)
    @set_online(scanner, true)
  }

  // A record's last copy may be in a packet, but only in one that's already on its way.
  last_arrival = @totals.ticks + @faults.max_delay
  while @totals.ticks < last_arrival and @last_loss() is not none { @tick() }
  @sync()
}

fn Network.is_in_sync(self) -> Bool {
  first = @devices.first_where(device => device.is_reachable()) else return true
  held = first.node.journal.held()
  @devices.all(device => {
    not device.is_reachable()
      or (device.node.saved == held.sum() and device.node.journal.held() == held)
  })
}

fn Network.send(edit self, packet: Packet) {
  copies = if @rng.below(100) < @faults.repeats { 2 } else { 1 }
  @totals.sent += 1
  @totals.repeated += copies - 1
  for _ in 0..copies {
    if @rng.below(100) < @faults.loss {
      @totals.lost += 1
    } else {
      arrival = @totals.ticks + @rng.between(0, @faults.max_delay)
      @in_flight.get_or_insert(arrival, []).push(packet)
    }
  }
}

fn Network.deliver(edit self, packet: Packet) {
  if not @devices[packet.to].is_reachable() {
    @totals.lost += 1
  } else if @devices[packet.to].node.receive(packet) is some(reply) {
    @send(reply)
  }
}
