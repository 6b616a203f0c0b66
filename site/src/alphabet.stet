// The pen-stroke alphabet. Each character is a list of moves, upright and in no particular hand.
// The baseline is at 0, a small character reaches 10, and a tall one reaches 25.

pub type Move =
  // Draws across by dx and to the height y, arriving on a heading, where 90 is straight up.
  | to(dx: F64, y: F64, heading: F64)
  // Goes there without drawing.
  | hop(dx: F64, y: F64, heading: F64)
  // Stops, and sets off on another heading.
  | turn(heading: F64)
  // The rest are parts that several characters share. The pen shapes them by the writer's habits.
  | rise
  | bowl
  | hump
  | arch
  | stem
  | foot
  | tall_loop
  | tail
  | crossbar
  | dot
  | join
  | high_join

// Only the capitals that the letters use are here.
pub table moves(character: u8) -> List<Move> {
  'a'  => [:bowl, :to(0.2, 10, 90), :foot, :join]
  'b'  => [:tall_loop, :foot, :to(4, 6, 90), :to(-1.2, 10, 125), :turn(275), :high_join]
  'c'  => [:hop(6.2, 8.2, 100), :to(-2, 10, 180), :to(-4.2, 4.2, 270), :to(3.8, 0, 0), :join]
  'd'  => [:bowl, :to(0.2, 23, 90), :foot, :join]
  'e'  => [:to(4.6, 8.3, 90), :to(-1.6, 10, 180), :to(-2.8, 4.5, 270), :to(3.4, 0, 0), :join]
  'f'  => [:tall_loop, :stem, :to(0, -7, 270), :to(1.6, -12, 0), :to(1.8, -7, 90)]
    + [:to(-3.3, 2, 130), :turn(330), :to(2.6, 1.2, 0), :join]
  'g'  => [:bowl, :to(0.2, 10, 90), :tail, :join]
  'h'  => [:tall_loop, :stem, :arch, :foot, :join]
  'i'  => [:rise, :dot, :foot, :join]
  'j'  => [:rise, :dot, :tail, :join]
  'k'  => [:tall_loop, :stem, :turn(86), :to(4.2, 10, 0), :to(1.8, 8, 270), :to(-4.8, 4.8, 185)]
    + [:turn(345), :to(5.2, 0, 0), :join]
  'l'  => [:tall_loop, :foot, :join]
  'm'  => [:hump, :stem, :arch, :stem, :arch, :foot, :join]
  'n'  => [:hump, :stem, :arch, :foot, :join]
  'o'  => [:hop(4.2, 10, 180), :to(-4.2, 4.5, 270), :to(3.2, 0, 0), :to(3.8, 6, 90)]
    + [:to(-2.2, 10, 180), :to(-1.2, 8.8, 275), :to(3, 6.8, 355), :high_join]
  'p'  => [:to(2.6, 11.5, 80), :turn(270), :to(0, -12, 270), :hop(0, 3, 85), :to(4.2, 10, 0)]
    + [:to(2.5, 6, 270), :to(-3.8, 0, 180), :to(-2.6, 1.4, 135), :turn(320), :to(4.6, 0, 0), :join]
  'q'  => [:bowl, :to(0.2, 10, 90), :turn(270), :to(0, -8, 270), :to(1.4, -12, 0), :to(1.5, -8, 90)]
    + [:to(-2.8, 0, 125), :turn(0), :to(2, 0.2, 10), :join]
  'r'  => [:to(2.6, 11.4, 80), :turn(285), :to(4.4, 9.4, 5), :turn(250), :to(-0.7, 2.6, 270)]
    + [:to(1.8, 0, 0), :join]
  's'  => [:to(3.4, 11, 72), :turn(288), :to(2.8, 3.4, 270), :to(-3.2, 0, 180), :to(-2.8, 1.7, 130)]
    + [:turn(315), :to(4.4, 0, 0), :join]
  't'  => [:to(2.6, 12, 88), :to(0, 20, 90), :crossbar, :foot, :join]
  'u'  => [:rise, :foot, :to(4, 10, 88), :foot, :join]
  'v'  => [:to(2.2, 10, 20), :turn(300), :to(3, 0, 280), :turn(60), :to(3.8, 10, 85), :turn(280)]
    + [:high_join]
  'w'  => [:rise, :foot, :to(3.4, 9, 88), :foot, :to(3.6, 10, 100), :turn(280), :high_join]
  'x'  => [:to(2.2, 10, 0), :to(5.6, 0, 0), :hop(0.6, 10, 236), :to(-6.6, 0, 236), :hop(6, 0, 0)]
    + [:join]
  'y'  => [:rise, :foot, :to(4, 10, 88), :tail, :join]
  'z'  => [:to(3.2, 10, 0), :to(2.4, 7.4, 270), :to(-3.8, 2.4, 205), :turn(15), :to(3.8, -1, 270)]
    + [:tail, :join]
  'A'  => [:hop(-1, 2, 310), :to(2.6, 0, 10), :to(10.4, 23, 75), :turn(272), :to(1.4, 2.6, 272)]
    + [:to(2.4, 0, 10), :hop(-11.6, 8, 10), :to(11.6, 9.4, 5), :hop(3, 4, 50)]
  'D'  => [:hop(6, 21, 265), :to(-1, 5, 262), :to(-3.4, 0, 180), :to(-1.8, 1.4, 90), :to(2, 2.8, 0)]
    + [:to(7, 0, 0), :to(7, 12, 90), :to(-9.6, 24, 180), :to(-7.4, 18, 280), :hop(19, 4, 50)]
  'E'  => [:hop(11, 20, 80), :to(-3, 24, 180), :to(-5, 18.6, 270), :to(5, 13.4, 0), :turn(180)]
    + [:to(-8, 6, 270), :to(5.6, 0, 0), :to(7, 4, 50)]
  'I'  => [
    :hop(1, 21.6, 45), :to(3, 23, 0), :to(6, 23.6, 20), :hop(-4, 23, 270), :to(-0.4, 0.6, 268),
  ] + [:hop(-5, 0, 25), :to(4, 0.6, 0), :to(5.6, 1, 30), :hop(2, 4, 50)]
  'M'  => [:hop(-1, 2.6, 300), :to(2.4, 0, 10), :to(5.6, 23, 83), :turn(275), :to(4.4, 3, 285)]
    + [:turn(70), :to(6, 23, 78), :foot, :to(3.6, 4, 50)]
  'P'  => [:hop(6, 21, 268), :to(-0.6, 5, 266), :to(-3, 0, 180), :to(-2.6, 2.6, 105)]
    + [:hop(0.4, 17, 100), :to(7.4, 24, 0), :to(6, 17.6, 270), :to(-7, 10.6, 175), :hop(6, 4, 50)]
  'S'  => [:hop(11, 19, 70), :to(-3.4, 24, 180), :to(-4.8, 19, 270), :to(4.2, 12, 310)]
    + [:to(3.6, 5.6, 270), :to(-5.6, 0, 180), :to(-5.2, 5, 80), :hop(13, 4, 50)]
  'T'  => [:hop(0, 19, 85), :to(4, 23.4, 0), :to(9, 22.6, 0), :to(4, 24.4, 45), :hop(-8, 22.6, 266)]
    + [:to(-0.6, 6, 266), :to(-3.6, 0, 180), :to(-3, 3, 100), :hop(11, 4, 50)]
  'Y'  => [:hop(-1, 20, 70), :to(3, 24, 0), :to(1.6, 20, 270), :to(3, 9, 0), :to(5.4, 24, 88)]
    + [:turn(270), :to(0, -4, 270), :to(-3.4, -11, 180), :to(-2.6, -7, 90), :to(9, 4, 50)]
  '.'  => [:hop(1, 0.2, 45), :to(0.7, 0.9, 45), :turn(270), :to(0.1, 0.1, 270), :hop(3.6, 4, 50)]
  ','  => [:hop(1.4, 1, 300), :to(-1.2, -3.6, 225), :hop(3, 4, 50)]
  else => []
}
