// The console's controller.

// The mask is the button's bit in what a game reads with `input`.
pub table Button | mask: u8 {
  left           | 0x01
  right          | 0x02
  up             | 0x04
  down           | 0x08
  a              | 0x10
  b              | 0x20
  select         | 0x40
  start          | 0x80
}

// The buttons that are held during one frame. `Buttons {}` is none of them.
pub data Buttons { bits: u8 = 0 }

pub fn Buttons.of(held: [Button]) -> Buttons {
  var bits = u8(0)
  for button in held { bits |= button.mask }
  Buttons { bits }
}

pub fn Buttons.has(self, button: Button) -> Bool { @bits & button.mask != 0 }

// Returns these buttons with one of them pressed if it was up, or released if it was down.
pub fn Buttons.toggled(self, button: Button) -> Buttons {
  claim every other: Button { (result.has(other) != @has(other)) == (other == button) }

  Buttons { bits: @bits ^ button.mask }
}
