// The stone on the bench, how it's aimed at, and the flash that's going through it.
import ./collection
import ./hints
import ./looking
import ./rules/aim { Aim }
import ./rules/cup { Cup }
import ./rules/flash { Flash }
import ./rules/outcome { is_lit }
import ./rules/puzzles { puzzles }
import ./rules/spectrum { Color }
import ./saving/reading
import ./sound
import ./tries

pub type Phase = aiming | playing | stopped

// Which stone to open at isn't known until the collection has been read.
pub var has_opened = false
pub var position = 0
pub var phase = Phase.aiming

// The latest flash, and how far it has got. It stays as an afterglow while the next is aimed.
pub var fired: Flash? = none
pub var time = 0

// What that flash may still count as. Each happens only once, so that watching it again can't
// replace a newer picture or add a try. Only a flash that the player fired is a try.
data Chances { can_win: Bool = false, can_be_try: Bool = false }

var chances = Chances {}

// A color of that flash that the player has picked out.
pub var followed: Color? = none

// A stone's first picture is due from its win, and opens when a flash that lights every cup plays
// out. That needn't be the flash that won, so this belongs to the stone on the bench.
type PictureState = closed | due | open

var picture = PictureState.closed

// Each stone keeps its aim while another is on the bench.
var aims = Map<Text, Aim>()

pub live puzzle = puzzles[@position]
pub live aim = @aims.get(@puzzle.id) else @puzzle.first_aim
pub live aimed = @puzzle.flash(@aim)
pub live end = @fired?.end() else 0

pub live has_ended = @fired is not none and @time >= @end
pub live is_showing_picture = @picture == :open

pub live lit = @puzzle.cups.filter(cup => {
  @phase != :aiming and @fired is some(shown) and is_lit(shown, cup, @time)
})

pub live is_all_lit = @lit.size == @puzzle.cups.size

tested claim @is_all_lit == every cup in @puzzle.cups { @lit.has(cup) }

// The flash that lit the cups is the one that the lamp is aimed for, which is the aim that's kept.
tested claim if @is_all_lit { @puzzle.is_solved_by(@aim) }

pub fn choose(next: Int) {
  if next == @position { return }
  @position = next
  clear_bench()
}

// Leaves the stone on the bench as it was when new.
pub fn start_afresh() {
  claim start_flash never called and collection.keep never called

  _ = @aims.swap_remove(@puzzle.id)
  looking.clear_spots()
  tries.clear()
  hints.clear()
  clear_bench()
}

fn clear_bench() {
  looking.stop()
  @phase = :aiming
  @fired = none
  @followed = none
  show_picture(false)

  // On a phone, the tray is a long way below the bench.
  Window.scroll_to("introduction")
}

pub fn show_picture(is_shown: Bool) {
  @picture = if is_shown { :open } else { :closed }
}

pub fn set_aim(next: Aim) {
  // A lead or the best try may be a winning aim, but only a flash wins.
  claim sound.ring never called and collection.keep never called

  if next == @aim { return }
  @aims[@puzzle.id] = next
  put_flash_aside()
}

// The flash goes no further, and stays only as an afterglow.
pub fn put_flash_aside() {
  @phase = :aiming
  @followed = none
}

pub fn nudge(spots: Int = 0, tilt: Int = 0) {
  set_aim(@aim.nudged(@puzzle.stone, spots: spots, tilt: tilt))
}

pub fn fire() {
  sound.prepare()
  looking.hide_beam()
  start_flash(can_be_try: true)
}

task open_bench {
  await reading.wait_for_first_read()
  @position = collection.first_unsolved(0) else 0
  @has_opened = true

  // A newcomer is shown one flash, which nearly solves the first stone.
  is_still = Window.matches_media("(prefers-reduced-motion: reduce)")
  if collection.solved.is_empty() and not is_still { start_flash(can_be_try: false) }
}

fn start_flash(can_be_try: Bool) {
  @fired = @aimed
  @time = 0
  @chances = Chances { can_win: true, can_be_try }
  @phase = :playing
}

pub fn toggle_followed(color: Color) {
  @followed = if @followed == color { none } else { color }
}

pub fn stop_at(moment: Int) {
  if @phase == :aiming { return }
  @phase = :stopped
  run_flash_to(moment)
}

pub fn finish() {
  stop_at(@end)
  if @is_all_lit and @picture == :due { show_picture(true) }
}

// The game's main events all happen here, whether the flash is playing, wound or skipped.
fn run_flash_to(moment: Int) {
  lit_before = @lit
  @time = min(moment, @end)
  ring_newly_lit(lit_before)
  if @is_all_lit and @chances.can_win { keep_win() }
  if @has_ended and @chances.can_be_try { record_try() }
}

fn ring_newly_lit(lit_before: [Cup]) {
  for cup in @lit {
    if not lit_before.has(cup) { sound.ring(cup.color) }
  }
}

fn keep_win() {
  @chances.can_win = false
  if not collection.solved.has(@puzzle) { @picture = :due }
  collection.keep(@puzzle, @aim)
}

fn record_try() {
  @chances.can_be_try = false
  tries.record(@aim, @lit.size)
}

task play {
  run while @phase == :playing

  var last_frame = await Window.next_frame()
  while @time < @end {
    now = await Window.next_frame()

    // A hidden tab gets no frames, so a long gap counts as a short one.
    seconds = min(now - last_frame, 100.0) / 1000.0
    last_frame = now
    run_flash_to(@time + (seconds * ticks_a_second(@time)).to_int_clamped())
  }

  finish()
}

// The flash starts at a crawl and speeds up, so that nobody waits long for its last faint bounces.
fn ticks_a_second(moment: Int) -> F64 { 240_000.0 + 0.32 * F64(moment) }
