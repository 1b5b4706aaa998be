// The controller. It knows the cores only by pulsing them, and by a thermometer.
import ./loom { Weave, stands_for }
import ./margin { Allowance, cool_limit, has_allowance, has_margin, has_allowance_at }
import ./memory { agree_outside, holds }
import ./plane { Drive, Plane, Temperature, threshold }
import ./shmoo { Level, Setting, Shmoo, level_milliamps }
import ./tuning { Middle, find_middle, is_clear }
import ./weather { day_minutes }

// After a stop it takes one level more. The plot's margin wavers by a level as the thresholds slide
// across its grid, so without this the controller would stop and start while the attic still warms.
// That can't happen after the closing dawn, so then the allowance is enough.
pub fn restart_margin(allowance: Allowance) -> Int { allowance + level_milliamps }

// A change of 5 °C since the last sweep moves the thresholds by 20 mA.
const max_drift = 50

// That much warming would use up a margin of 10 mA twice over, so then the sweep comes sooner.
// Cooling needs no such care, since it only troubles the sum of the currents, which has twice the
// margin.
fn max_warming(state: State) -> Int {
  if state is :driving(middle) and middle.margin() < 20 { max_drift / 2 } else { max_drift }
}

pub type Minutes = Int where it >= 1

// Why a sweep was made.
pub type Cause = schedule | drift | closing_dawn

// Why the memory isn't being driven. A narrow margin comes with the allowance that it was judged
// by.
pub type Stop = not_swept | nothing_passes | too_narrow(Middle, Allowance)

pub type State = driving(Middle) | stopped(Stop)

// Whether a sweep found too little margin, as opposed to there having been no sweep yet.
pub fn State.is_stopped_by_sweep(self) -> Bool {
  self is :stopped(:nothing_passes | :too_narrow(_, _))
}

// The margin that a sweep in this minute has to find for the memory to be driven.
pub fn margin_needed(state: State, minute: Size, allowance: Allowance) -> Int {
  if state.is_stopped_by_sweep() and minute != day_minutes { return restart_margin(allowance) }
  allowance
}

// Other claims rely on those two functions, so this spells out the states and the numbers that
// README.md gives.
claim every state: State, minute: Size, allowance: Allowance {
  is_restart = state is :stopped(:nothing_passes | :too_narrow(_, _))
  state.is_stopped_by_sweep() == is_restart
    and margin_needed(state, minute, allowance)
      == allowance + if is_restart and minute != 1440 { 10 } else { 0 }
}

pub data Sweep { cause: Cause, shmoo: Shmoo, before: State, after: State }

pub type Controller {
  pub readonly store: Plane,
  pub readonly patch: Plane,
  pub readonly state: State,
  pub readonly swept_at: Temperature,
  pub readonly period: Minutes,
  pub readonly allowance: Allowance,
}
  claim stands_for(@patch, @store)

  // The temperature is always close to what it was at the last sweep.
  claim -max_drift < @store.temperature - @swept_at < max_warming(@state)

  // It only drives with currents that had the whole allowance then, and the margin that it reports
  // was really there.
  claim if @state is :driving(middle) {
    middle.margin() >= @allowance
      and has_margin(@store, @swept_at, middle.setting.drive(), middle.margin())
  }

  // A reason names this allowance, and a margin that's really under what a restart needs.
  claim if @state is :stopped(:too_narrow(middle, named)) {
    named == @allowance and middle.margin() < @allowance + 10
  }

  // It never stays stopped after a sweep in a cool attic.
  claim if @state.is_stopped_by_sweep() { @swept_at >= cool_limit(@allowance + 10) }

pub fn Controller.new(take weave: Weave, period: Minutes, allowance: Allowance) -> Controller {
  proved require stands_for(weave.patch, weave.store)
  claim identical(result.store, old weave.store) and identical(result.patch, old weave.patch)
  claim result.state is :stopped(:not_swept) and result.period == period
  claim result.allowance == allowance

  Weave { store, patch } = take weave
  Controller {
    swept_at: store.temperature,
    store,
    patch,
    state: :stopped(:not_swept),
    period,
    allowance,
  }
}

// Brings both planes to this minute's temperature, and sweeps and retunes if that's due.
pub fn Controller.tick(edit self, minute: Size, temperature: Temperature) -> Sweep? {
  claim @store.bits == old @store.bits and @store.grades == old @store.grades
  claim @store.temperature == temperature and @patch.temperature == temperature
  claim @swept_at == if result is none { old @swept_at } else { temperature }
  claim @period == old @period
    and @allowance == old @allowance
    and @patch.grades == old @patch.grades

  // Whether a sweep finds the allowance depends only on the patch's cores and the temperature.
  claim if result is not none and margin_needed(old @state, minute, @allowance) == @allowance {
    (@state is :driving(_)) == has_allowance(@patch, temperature, @allowance)
  }

  // It never stops without real heat.
  claim if result is some(sweep) and temperature < cool_limit(@allowance) {
    sweep.before.is_stopped_by_sweep() or sweep.after is :driving(_)
  }

  // If it finds that nothing passes, no currents from 90 to 400 mA work, even between its steps.
  claim if result is not none and @state is :stopped(:nothing_passes) {
    every drive: Drive {
      if 90 <= drive.row <= 400 and 90 <= drive.column <= 400 { not @patch.works_with(drive) }
    }
  }

  // Only the patch is pulsed, so the memory isn't even disturbed and put back.
  claim never uses Plane.pulse except [shmoo.sweep]
  claim before shmoo.sweep(swept) { swept.grades == old @patch.grades }

  // The plot comes from those pulses. It isn't worked out from the cores' thresholds.
  claim if result is some(sweep) { last shmoo.sweep returned plot and plot == sweep.shmoo }
  claim never uses threshold except [Plane.pulse]

  // It sweeps when one is due, and at the closing dawn if it's stopped.
  spec warming = temperature - old @swept_at
  spec is_thin = old @state is :driving(middle) and middle.margin() == 10
  spec is_due = minute % (old @period) == 0 or warming.abs() >= 50 or (is_thin and warming >= 25)
  claim (result is not none) == (is_due or (minute == 1440 and old @state is :stopped(_)))
  claim if result is some(sweep) {
    sweep.before == old @state
      and sweep.after == @state
      and (sweep.cause is :schedule) == (minute % @period == 0)
      and (sweep.cause is :closing_dawn) == not is_due
      and is_called_for(
        @state,
        sweep.shmoo,
        margin_needed(old @state, minute, @allowance),
        @allowance,
      )
      and sweep.shmoo.is_true_of(@patch)
  } else {
    @state == old @state
  }

  @store.set_temperature(temperature)
  @patch.set_temperature(temperature)
  cause = try sweep_cause(@state, minute, @period, temperature - @swept_at)

  plot = shmoo.sweep(edit @patch)
  before = @state
  needed = margin_needed(before, minute, @allowance)
  @state = decide(plot, needed, @allowance)
  @swept_at = temperature
  if @state is :driving(middle) {
    proof margin.store_has_margin(plot, middle, @patch, @store)
  }

  proof margin.cool_cores_have_margin(plot, @patch, needed / level_milliamps)
  proof margin.blank_plot_has_soft_core(plot, @patch)
  prove every center: Setting {
    is_clear(plot, center, @allowance / level_milliamps)
      == has_allowance_at(center, @patch, temperature, @allowance)
  } by {
    margin.plot_shows_allowance(plot, @patch, center, @allowance)
  }

  Sweep { cause, shmoo: plot, before, after: @state }
}

fn sweep_cause(state: State, minute: Size, period: Minutes, warming: Int) -> Cause? {
  if minute % period == 0 { return :schedule }
  if warming >= max_warming(state) or warming <= -max_drift { return :drift }
  if minute == day_minutes and state is :stopped(_) { return :closing_dawn }
  none
}

spec fn is_widest(plot: Shmoo, middle: Middle) -> Bool {
  is_clear(plot, middle.setting, middle.reach) and every other: Setting, reach: Level {
    if is_clear(plot, other, reach) { reach <= middle.reach }
  }
}

// Whether a state, and the reason that it gives, is the right one for a plot.
pub spec fn is_called_for(state: State, plot: Shmoo, needed: Int, allowance: Allowance) -> Bool {
  match state {
    :driving(middle) => is_widest(plot, middle) and middle.margin() >= needed
    :stopped(:too_narrow(middle, named)) =>
      is_widest(plot, middle) and middle.margin() < needed and named == allowance
    :stopped(:nothing_passes) => every setting: Setting { not plot.passes(setting) }
    :stopped(:not_swept) => false
  }
}

pub fn decide(plot: Shmoo, needed: Int, allowance: Allowance) -> State {
  claim is_called_for(result, plot, needed, allowance)

  middle = find_middle(plot) else return :stopped(:nothing_passes)
  if middle.margin() >= needed {
    :driving(middle)
  } else {
    :stopped(:too_narrow(middle, allowance))
  }
}

// Whether these are the currents that the last sweep chose, with the whole allowance. Whatever the
// weather has done since, they still work, and no more than 20 mA of the allowance is gone.
spec fn is_tuned_to(state: State, cores: Plane, drive: Drive, allowance: Allowance) -> Bool {
  state is :driving(middle)
    and drive == middle.setting.drive()
    and middle.margin() >= allowance
    and has_margin(cores, cores.temperature, drive, max(allowance - 20, 0))
}

pub fn Controller.read(edit self, address: Size, size: Size) -> List<u8> fails Stop {
  require 8 * (address + size) <= @store.bits.size
  claim @store.bits == old @store.bits and @state == old @state
  claim if @state is :stopped(reason) { fails reason } else { succeeds }
  claim if succeeds { result.size == size and holds(@store.bits, address, result) }
  claim if old @state is :stopped(_) { Plane.pulse never called }

  // The answer comes from pulsing the cores, with the chosen currents and no others.
  claim if succeeds { last memory.read returned result }
  claim before memory.read(cores, _, _, drive) {
    is_tuned_to(old @state, cores, drive, old @allowance)
  }

  claim never uses Plane.pulse except [memory.read]

  // They're the memory's own cores, as warm as they are now, and nothing is put back afterwards.
  claim before memory.read(cores, _, _, _) { identical(cores, old @store) }
  claim every memory.read(left, _, _, _) returned _ { identical(left, @store) }

  drive = @drive()
  memory.read(edit @store, address, size, drive)
}

pub fn Controller.write(edit self, address: Size, bytes: [u8]) fails Stop {
  require 8 * (address + bytes.size) <= @store.bits.size
  claim agree_outside(@store.bits, old @store.bits, address, bytes.size) and @state == old @state
  claim if @state is :stopped(reason) { fails reason } else { succeeds }
  claim if succeeds { holds(@store.bits, address, bytes) } else { @store.bits == old @store.bits }
  claim if old @state is :stopped(_) { Plane.pulse never called }
  claim before memory.write(cores, _, _, drive) {
    is_tuned_to(old @state, cores, drive, old @allowance)
  }

  claim never uses Plane.pulse except [memory.write]
  claim before memory.write(cores, _, _, _) { identical(cores, old @store) }
  claim every memory.write(left, _, _, _) returned _ { identical(left, @store) }

  drive = @drive()
  memory.write(edit @store, address, bytes, drive)
}

fn Controller.drive(self) -> Drive fails Stop {
  claim if succeeds { is_tuned_to(@state, @store, result, @allowance) }

  match @state {
    :driving(middle) => middle.setting.drive()
    :stopped(reason) => fail reason
  }
}
