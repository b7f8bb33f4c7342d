// Every shortcut, as a test presses it.
pub fn shortcut_keys() -> List<Text> {
  commands.map(command => command.keys.replace("mod", "ctrl"))
}
