import codec

fn channels(color: Str) -> List<u8> { codec.from_hex(color[1..]) else panic("{color} isn't hex") }

// How much light a color gives, from 0 for black to 1 for white, as WCAG measures it.
fn luminance(color: Str) -> F64 {
  light = channels(color).map(channel => ((F64(channel) / 255.0 + 0.055) / 1.055).pow(2.4))
  0.2126 * light[0] + 0.7152 * light[1] + 0.0722 * light[2]
}

fn contrast(lighter: Str, darker: Str) -> F64 {
  (luminance(lighter) + 0.05) / (luminance(darker) + 0.05)
}

test "pale is a gray that shows on white, and is clearly lighter than every ink" {
  expect Set.of(channels(pale)).size == 1 and contrast("#ffffff", pale) > 1.4
  expect Ink.all.all(ink => contrast(pale, ink.color) > 1.3)
}
