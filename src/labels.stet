// The kinds of text that the panels beside the chart share.
import extra/term_ui as ui
import extra/tui { Run, Style }
import ./pictures

pub const muted = Style { dim: true }

pub fn heading(title: Str) { ui.label(title, style: Style { bold: true, color: :green }) }

// The sample is on grass, so that it looks as it does on the chart whatever the terminal's colors.
pub fn legend(sample: Str, style: Style, meaning: Str) {
  background = if style.background is :usual { pictures.grass } else { style.background }
  ui.styled_text(
    [Run { text: sample, style: Style { ..style, background } }, Run { text: " {meaning}" }],
    wraps: false,
  )
}
