// The devices that a script uses: the scanners, and the spares that replace them.
import ./record { Scanner, Serial }

// Every device. Each scanner's first has that scanner's position as its serial. Then come the
// spares, in the order that they're used, each given by the scanner whose place it takes.
pub data Fleet { scanners: Size, spares: List<Scanner> = [] }

pub fn Fleet.size(self) -> Size { @scanners + @spares.size }

// The serial of the spare that's used after `earlier` others.
pub fn Fleet.spare_after(self, earlier: Size) -> Serial { @scanners + earlier }

pub fn Fleet.is_spare(self, serial: Serial) -> Bool { serial >= @scanners }

pub fn Fleet.scanner_of(self, serial: Serial) -> Scanner {
  if @is_spare(serial) { @spares[serial - @scanners] } else { serial }
}
