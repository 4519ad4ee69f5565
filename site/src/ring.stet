// The circle of dice, with an arrow from each die to the one that it beats.
import icons { Icon }
import math { tau }
import ./die { face_count, tally }
import ./duel { Link }
import ./piece { Color, Piece }
import ./strength { strength }

// Sizes are in hundredths of the picture's width, and angles are in degrees clockwise from the top.
type Seating { count: Int, anchor: Int }

fn Seating.new(pieces: [Piece], count: Int) -> Seating {
  // The first rival keeps its seat, so the circle spreads where it's opened and doesn't spin.
  anchor = pieces.find_where(piece => piece.color == :ruby) else panic("Ruby is in every game")
  Seating { count, anchor }
}

fn Seating.step(self) -> F64 { 360.0 / F64(@count) }

fn Seating.angle(self, seat: Int) -> F64 {
  120.0 + @step() * F64((seat - @anchor).floor_mod(@count))
}

fn Seating.die_size(self) -> F64 { min(26.0, 4.0 + 108.0 / F64(@count)) }

fn Seating.radius(self) -> F64 { 49.0 - @die_size() / 2.0 }

fn point_at(angle: F64, radius: F64) -> Text {
  radians = angle * tau / 360.0
  "{(radius * radians.sin()).to_fixed(2)} {(-radius * radians.cos()).to_fixed(2)}"
}

// If `missing` is a color, the circle is open, and has an empty seat for that die after the last
// one. The `marked` dice can be poured again.
pub view Ring(
  pieces: [Piece],
  missing: Color? = none,
  marked: [Color] = [],
  current: Color? = none,
  is_locked: Bool = false,
  on.choose: Link,
) {
  live seating = Seating(pieces, pieces.size + (if missing is none { 0 } else { 1 }))

  <div
    class="ring"
    class.closed={missing is none}
    style.--size={@seating.die_size()}
    style.--reach={@seating.radius()}
  >
    <svg viewBox="-50 -50 100 100" aria-hidden="true" key={@seating.count}>
      <circle class="halo" r={@seating.radius()} pathLength="100"/>
      for seat in 0..@seating.count {
        <Arrow
          seating={@seating}
          seat={seat}
          winner={pieces.get(seat)}
          loser={pieces.get((seat + 1) % @seating.count)}
        />
      }
    </svg>
    <p class="hub">
      <span>"circle of "</span><b>{@seating.count}</b>
      if missing is none { <span class="strength">" strength {strength(pieces)}"</span> }
    </p>
    for seat, piece in pieces {
      <Seat
        piece={piece}
        beaten_by={pieces.get((seat - 1).floor_mod(@seating.count))}
        angle={@seating.angle(seat)}
        is_marked={marked.has(piece.color)}
        is_current={current == piece.color}
        is_locked={is_locked}
        on.choose={on.choose(value)}
      />
    }
    if missing is some(color) {
      <div class="seat vacant color-{color.name}" style.--angle="{@seating.angle(pieces.size)}deg">
        <b>{color.title}</b>
        for _ in 0..face_count { <span>"?"</span> }
      </div>
    }
  </div>
}

view Seat(
  piece: Piece,
  beaten_by: Piece?,
  angle: F64,
  is_marked: Bool,
  is_current: Bool,
  is_locked: Bool,
  on.choose: Link,
) {
  live die = piece.die.sorted()
  live remark = if is_marked { ", can be poured again" } else { "" }

  <button
    id="seat-{piece.color.name}"
    class="seat color-{piece.color.name}"
    style.--angle="{angle}deg"
    aria-label="{piece.name()}: {@die.spelled()}{@remark}"
    aria-current={is_current}
    disabled={is_locked or beaten_by is none}
    on.click={if beaten_by is some(winner) { on.choose(Link { winner, loser: piece }) }}
  >
    <b>{piece.name()}</b>
    for face, pips in @die.faces key face { <span class.two-digits={pips > 9}>{pips}</span> }
    if is_marked {
      <i class="offered"><Icon name={icons.circle_plus}/></i>
    }
  </button>
}

view Arrow(seating: Seating, seat: Int, winner: Piece?, loser: Piece?) {
  live radius = seating.radius()
  live clearance = seating.die_size() * 0.73 / @radius * 360.0 / tau
  live tail = seating.angle(seat) + @clearance
  live tip = seating.angle(seat) + seating.step() - @clearance

  <g class="arrow" class.wanted={winner is none or loser is none}>
    <path
      class="shaft"
      d="M {point_at(@tail, @radius)} A {@radius} {@radius} 0 0 1 {point_at(@tip, @radius)}"
    />
    <path d="M -1.8 -1.7 L 0 0 L -1.8 1.9" transform="rotate({@tip}) translate(0 {-@radius})"/>
    if winner is some(ahead) and loser is some(behind) {
      score = tally(ahead.die.faces, behind.die)
      <text transform="translate({point_at((@tail + @tip) / 2.0, @radius - 7.5 - F64(seating.count) * 0.4)})">
        <tspan class="color-{ahead.color.name}">{score.wins}</tspan>
        "–"
        <tspan class="color-{behind.color.name}">{score.losses}</tspan>
      </text>
    }
  </g>
}
