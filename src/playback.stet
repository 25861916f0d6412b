// Plays a script on the simulated network.
import ./awaiting { Reporter }
import ./corrections
import ./fleet { Fleet }
import ./network { Faults, Network, Totals }
import ./printing
import ./record { Scanner }
import ./report { Report }
import ./script { Invalid, Replacement, Script, Void }

// `report` is what every scanner says at the end, and `text` is all that there is to print.
pub data Outcome { report: Report, text: Text }

// When the script ends, every scanner is brought back to share its records.
pub fn play(script: Script, faults: Faults, seed: Int) -> Outcome {
  replacements = script.replacements()
  spares = replacements.map(replacement => replacement.scanner)
  var network = Network(Fleet { scanners: script.names.size, spares }, faults, seed), text = ""
  for step in script.steps {
    match step {
      :enter(scanner, entry) => network.enter(scanner, :entry(entry))
      :void(scanner, Void { maker, entry, line_number }) => {
        id = corrections.to_void(maker, entry, network.devices[scanner].node.journal) else {
          message = "{script.names[scanner]} holds no such record to void"
          fail Invalid { line_number, message }
        }

        network.enter(scanner, :void(id))
      }
      :act(scanner, :offline) => network.set_online(scanner, false)
      :act(scanner, :online) => network.set_online(scanner, true)
      :act(scanner, :crash) => network.crash(scanner)
      :act(scanner, :restart) => network.restart(scanner)
      :act(scanner, :report) => {
        text.add("== {script.names[scanner]} holds {records_held(network, scanner)} ==\n")
        text.add("{printing.text(own_report(network, scanner), script.names)}\n")
      }
      :replace(replacement) => network.replace(replacement.scanner)
      :tick(ticks) => for _ in 0..ticks { network.tick() }
      :sync => network.sync()
    }
  }

  network.heal()

  // This can't be told any sooner, since a record's only other copy may be unsaved or in a packet.
  if network.last_loss() is some(at) {
    Replacement { scanner, line_number } = replacements[at]
    message = "replacing {script.names[scanner]} loses a record that no other scanner has saved"
    fail Invalid { line_number, message }
  }

  report = report_of(network, 0)
  for scanner in 1..script.names.size {
    if report_of(network, scanner) != report { panic("scanners that are in sync always agree") }
  }

  text.add("== Every scanner holds {records_held(network, 0)} ==\n")
  text.add(printing.text(report, script.names))
  text.add(describe(network.totals))
  Outcome { report, text }
}

fn report_of(network: Network, scanner: Scanner) -> Report {
  Report.of(network.devices[scanner].node.journal)
}

fn own_report(network: Network, scanner: Scanner) -> Report {
  journal = network.devices[scanner].node.journal
  Report.of(journal).made_by(Reporter(scanner, journal, network.overdue_at(scanner)))
}

fn records_held(network: Network, scanner: Scanner) -> Text {
  network.devices[scanner].node.journal.records.size.with_noun("record", "records")
}

fn describe(totals: Totals) -> Text {
  text = """
    Network
      ticks {totals.ticks}, packets sent {totals.sent}, repeated {totals.repeated}, lost {totals.lost}
      crashes {totals.crashes}, unsaved records dropped and fetched again {totals.forgotten}

    """

  if totals.replaced == 0 { text } else { "{text}  scanners replaced {totals.replaced}\n" }
}
