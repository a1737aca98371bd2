// Writes a layout in the form that the reader takes.

part of layouts

spec fn Chip.spelled(self) -> [u8] { "chip " + @name.bytes + " " + @place.spelled() + "\n" }

spec fn Readout.spelled(self) -> [u8] {
  bias = if @strip is some(strip) { " BIASSEC=" + strip.spelled() } else { [] }
  "readout "
    + @name.bytes
    + " DATASEC="
    + @data_section.spelled()
    + bias
    + " DETSEC="
    + @place.spelled()
    + "\n"
}

pub spec fn Layout.spelled(self) -> [u8] {
  frame: [u8] = if @is_frame_shared { "frame shared\n" } else { "" }
  "picture "
    + @picture.spelled()
    + "\nbinning "
    + spelled_pair(@binning.x, 'x', @binning.y)
    + "\n"
    + frame
    + @chips.flat_map(chip => chip.spelled())
    + @readouts.flat_map(readout => readout.spelled())
}

pub fn Layout.written(self) -> Text {
  claim result == @spelled()

  var text = "picture {@picture}\nbinning {@binning}\n"
  if @is_frame_shared { text.add("frame shared\n") }
  for chip in @chips { text.add("chip {chip.name} {chip.place}\n") }
  for readout in @readouts {
    text.add("readout {readout.name} DATASEC={readout.data_section}")
    if readout.strip is some(strip) { text.add(" BIASSEC={strip}") }
    text.add(" DETSEC={readout.place}\n")
  }

  text
}
