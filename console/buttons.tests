test "the buttons that were listed are held, and no others" (held: List<Button>, button: Button) {
  expect Buttons.of(held).has(button) == held.has(button)
}

test "toggling changes just one button" (held: Buttons) {
  toggled = each(Button.all)
  expect Button.all.filter(button => held.toggled(toggled).has(button) != held.has(button))
    == [toggled]
}
