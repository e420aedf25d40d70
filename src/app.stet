// The trainer's state, and what the golfer can do to it. This module knows nothing about the
// screen.
import ./green { Green, Number, aim_step, strength_step }
import ./ground { is_on_green }
import ./record { Attempt, Record }
import ./rolling { Aim, Putt, Strength }
import ./shot { Outcome, Shot }
import ./stroll { Direction, Stroll }
import ./visit { Visit, has_paid_her_way }

// What's beside the chart in the review.
pub type Page = usual | feet

// Which way she leafs through the greens, and what that adds to her green's number.
pub table Way | change: Int {
  lower       | -1
  higher      | 1
}

// While the ball rolls, `tick` is how far along its path the screen has got.
pub type Stage = walking | aiming | rolling(Shot, tick: Size) | reviewing(Shot, Page)

// `visit` is to the green that she's on, and `kept` has one for each other green that she left
// without putting. The claims take the fields in order, and their terms are at the end of the file.
pub type App {
  pub readonly green: Green,
  pub readonly visit: Visit,
  pub readonly stage: Stage = :walking,
  pub readonly record: Record,
  kept: Map<Number, Visit> = Map(),
}
  // Her green is the one that its number stands for, and only moving on or leafing changes it.
  claim identical(@green, Green.new(@green.number))
  claim every method except [next_green, leaf, go_to] { identical(@green, old @green) }

  // Her visit belongs on this green. Her tee stays where she set it until she has another stroll,
  // and nothing about the visit changes from the strike on.
  claim @visit.belongs_on(@green)
  claim every method except [set_tee, try_again, next_green, leaf, go_to] {
    @visit.stroll.tee == old @visit.stroll.tee
  }
  claim every method {
    if not @is_before_putt() { @visit == old @visit }
  }

  // Her stage gets past the stroll and the aim only by a strike, and back only with another stroll.
  // The ball in it is the putt that she lined up, and a review always opens on its usual page.
  claim every method except [strike] {
    if (old self).is_before_putt() { @is_before_putt() }
  }
  claim every method except [try_again, next_green, go_to] {
    if not (old self).is_before_putt() { not @is_before_putt() }
  }
  claim if @stage is :rolling(shot, _) | :reviewing(shot, _) {
    identical(shot, Shot.new(@green, @visit.putt))
  }
  claim every method except [turn_page] {
    if @stage is :reviewing(_, :feet) { old @stage is :reviewing(_, :feet) }
  }

  // Her record changes only when she strikes, or takes in another window's putts.
  claim every method except [strike, catch_up] { identical(@record, old @record) }

  // Her kept visits each belong on another green, and stay as she left them.
  claim every number, visit in @kept {
    number != @green.number and visit.belongs_on(Green.new(number))
  }
  claim every method {
    every number: Number {
      number == @green.number or @visit_to(number) == (old self).visit_to(number)
    }
  }

  // Her steps on a green, current or kept, go one to a foot. Only a strike there gives any back.
  claim every method except [strike] {
    every number: Number {
      has_paid_her_way((old self).visit_to(number), @visit_to(number))
    }
  }

pub fn App.new(number: Number, take record: Record) -> App {
  claim result.green.number == number and identical(result.record, record)
  claim result.stage is :walking and result.visit.is_fresh(result.green) and result.kept.is_empty()

  green = Green.new(number)
  App { green, visit: Visit.new(green), record }
}

// While she aims, left and right move the aim, and forward and back change the strength.
pub fn App.move(edit self, direction: Direction) {
  // A step is never refused while she has one left, unless it would leave the green.
  spec next = (old @visit.stroll).feet.toward(direction)
  claim if old @stage is :walking
      and (old @visit.stroll).steps_left() > 0
      and is_on_green(next.point()) {
    @visit.stroll.feet == next
  }

  // The aim and the strength move by one step, unless that would pass their limits.
  spec aim = (old @visit.putt).aim + 2 * direction.x
  spec strength = (old @visit.putt).strength + 6 * direction.y
  claim @visit.putt
    == if old @stage is :aiming and -72 <= aim <= 72 and 24 <= strength <= 360 {
      Putt { aim, strength }
    } else {
      old @visit.putt
    }

  match @stage {
    :walking => @visit.stroll.step(@green.ground, direction)
    :aiming => @visit.putt = nudged(@visit.putt, direction)
    :rolling(_, _) | :reviewing(_, _) => {}
  }
}

fn nudged(putt: Putt, direction: Direction) -> Putt {
  Putt {
    aim: Aim.of(putt.aim + direction.x * aim_step) else putt.aim,
    strength: Strength.of(putt.strength + direction.y * strength_step) else putt.strength,
  }
}

pub fn App.set_tee(edit self) {
  // It goes in where she stands, even with no steps left, and only during the stroll.
  claim @visit.stroll.tee
    == if old @stage is :walking { some(old @visit.stroll.feet) } else { old @visit.stroll.tee }

  // It costs no step, and nothing else changes.
  claim @visit.stroll.feet == old @visit.stroll.feet
    and @visit.stroll.footprints == old @visit.stroll.footprints
  claim @visit.putt == old @visit.putt and identical(@stage, old @stage)

  if @stage is :walking { @visit.stroll.set_tee() }
}

pub fn App.take_aim(edit self) {
  if @stage is :walking { @stage = :aiming }
}

pub fn App.walk_on(edit self) {
  if @stage is :aiming { @stage = :walking }
}

// The putt counts from this moment, so she can't quit to dodge a miss. `id` has to be a new one.
pub fn App.strike(edit self, id: Str) {
  claim if old @stage is :aiming { @stage is :rolling(_, 0) } else { identical(self, old self) }

  // The record gains just this putt, and counts it under its outcome.
  claim if old @stage is :aiming and not (old @record).attempts.has(id) {
    @stage is :rolling(shot, _)
      and @record.attempts.get(id) == Attempt.new(@green, shot, @visit.stroll.tee)
      and @record.attempts.size == (old @record).attempts.size + 1
      and every outcome: Outcome {
        @record.count(outcome)
          == (old @record).count(outcome) + if outcome == shot.outcome { 1 } else { 0 }
      }
  }

  // Her earlier putts stay as they were, and ahead of this one.
  claim @record.attempts.keys().first_items((old @record).attempts.size)
    == (old @record).attempts.keys()
  claim every other: Text {
    other == id or @record.attempts.get(other) == (old @record).attempts.get(other)
  }

  if @stage is not :aiming { return }
  shot = Shot.new(@green, @visit.putt)
  @record.add(id, Attempt.new(@green, shot, @visit.stroll.tee))
  @stage = :rolling(shot, 0)
}

pub fn App.roll_on(edit self, ticks: Size) {
  :rolling(shot, tick) = @stage else return
  @stage = if tick + ticks < shot.path.size {
    :rolling(shot, tick + ticks)
  } else {
    :reviewing(shot, :usual)
  }
}

pub fn App.skip_roll(edit self) {
  if @stage is :rolling(shot, _) { @stage = :reviewing(shot, :usual) }
}

pub fn App.turn_page(edit self) {
  :reviewing(shot, page) = @stage else return
  @stage = :reviewing(shot, if page is :usual { :feet } else { :usual })
}

pub fn App.watch_again(edit self) {
  if @stage is :reviewing(shot, _) { @stage = :rolling(shot, 0) }
}

// She gets a fresh stroll, and her last putt is still lined up.
pub fn App.try_again(edit self) {
  claim if old @stage is :reviewing(_, _) {
    @stage is :walking
      and @visit.stroll.steps_left() == 20
      and @visit.stroll.tee is none
      and @visit.putt == old @visit.putt
  } else {
    identical(self, old self)
  }

  if @stage is :reviewing(_, _) {
    @visit.stroll = Stroll.new(@green.ground)
    @stage = :walking
  }
}

pub fn App.next_green(edit self) {
  claim if old @stage is :reviewing(_, _) {
    @green.number == @record.first_unplayed_green() and @has_arrived_from(old self)
  } else {
    identical(self, old self)
  }

  if @stage is :reviewing(_, _) { @go_to(@record.first_unplayed_green()) }
}

// Leaves the stroll for the green with a neighboring number, if there is one.
pub fn App.leaf(edit self, way: Way) {
  // During the stroll she always gets there, unless she's at that end of the numbers already.
  spec next = old @green.number + if way is :higher { 1 } else { -1 }
  claim if old @stage is :walking and 1 <= next <= 9223372036854775807 {
    @green.number == next and @has_arrived_from(old self)
  } else {
    identical(self, old self)
  }

  if @stage is not :walking { return }
  number = @green.number.checked_add(way.change) else return
  if number >= 1 { @go_to(number) }
}

// Keeps the stroll that she's on, unless a putt has ended it, and takes up any that she left there.
fn App.go_to(edit self, number: Number) {
  claim @green.number == number and @has_arrived_from(old self)

  if @stage is :walking | :aiming { @kept[@green.number] = @visit }
  @green = Green.new(number)
  @visit = @kept.swap_remove(number) else Visit.new(@green)
  @stage = :walking
}

// Takes in the putts that she has played in other windows.
pub fn App.catch_up(edit self, saved: Record) {
  claim every id: Text {
    @record.attempts.get(id) == ((old @record).attempts.get(id) else saved.attempts.get(id))
  }

  claim @record.attempts.keys().first_items(saved.attempts.size) == saved.attempts.keys()

  @record.catch_up(saved)
}

spec fn App.is_before_putt(self) -> Bool { @stage is :walking | :aiming }

// What she has begun on this green, and hasn't ended with a putt.
spec fn App.visit_to(self, number: Number) -> Visit? {
  if number == @green.number and @is_before_putt() { @visit } else { @kept.get(number) }
}

// She's strolling this green as she left it, or else as if she had started on it.
spec fn App.has_arrived_from(self, before: App) -> Bool {
  @stage is :walking
    and if before.visit_to(@green.number) is some(left) {
      @visit == left
    } else {
      @visit.is_fresh(@green)
    }
}
