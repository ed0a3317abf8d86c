// The picker's state, and what the user can do to it. It knows nothing of the screen or the disk.

pub type Picker { pub readonly paths: List<Text>, pub readonly cursor: Size = 0 }

pub fn Picker.new(take paths: List<Text>) -> Picker { Picker { paths } }

pub fn Picker.move_to(edit self, row: Size) {
  if row < @paths.size { @cursor = row }
}

// Returns the paths that Enter would print.
pub fn Picker.selection(self) -> List<Text> {
  if @paths.is_empty() { [] } else { [@paths[@cursor]] }
}
