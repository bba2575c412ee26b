// The lemmas behind the claims about a ratio.
part of study

proof fn inverts_speed(
  assembly: Assembly,
  links: [Link],
  input: Size,
  output: Size,
  speed: Fraction,
  turns: Fraction,
) {
  shafts = assembly.design.shafts
  count = shafts.size + assembly.gears.size

  require input < shafts.size, shafts[input].role == :input
  require output < shafts.size, shafts[output].role == :output
  require train.is_forced(links, count, input, output, speed)
  require turns.top() * speed.top() == turns.bottom() * speed.bottom()

  claim is_forced_ratio(turns, assembly, links)
}
