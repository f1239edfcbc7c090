// Every change to the design goes through here, so that it can be undone.
part of app

// Makes a change that can be undone.
fn App.change_to(edit self, take changed: Design) {
  claim @design() == changed and @mode == old @mode

  if changed == @design() { return }
  @past.push(Frozen.of(@design()))
  @undone.clear()
  @open(changed)
}

pub fn App.undo(edit self) {
  earlier = @past.pop() else return @notice.add("There's nothing to undo.")
  @undone.push(Frozen.of(@design()))
  @open(earlier.value)
}

pub fn App.redo(edit self) {
  later = @undone.pop() else return @notice.add("There's nothing to redo.")
  @past.push(Frozen.of(@design()))
  @open(later.value)
}

fn App.open(edit self, take design: Design) {
  @survey = Frozen.of(Survey(design))
  @visited = 0
}
