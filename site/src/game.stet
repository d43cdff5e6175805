// The state of the page, and everything that a player can do to it.
import widgets/dialog
import ./saved
import ./show/broadcast { Broadcast }
import ./show/report { Report }
import ./show/saved_night { OpenedWeek, replay, saved_nights }
import ./show/season { Season }
import ./sound/notes { Note }
import ./sound/score { notes_for, old_agnes }
import ./sound/speaker { Speaker }
import ./story/week { episodes }
import ./town/topics { Person }

// If the browser stalls, the show waits, so that no word slips out unseen.
const longest_frame = 250

pub type Screen = title | briefing | on_air(Broadcast) | morning(Report) | scrapbook

// Something that's holding the bleep button down. The mouse and each finger have their own id.
pub type Holder = space | pointer(Int)

var week = replay(saved.nights)
pub var screen = Screen.title
var holders = Set<Holder>()
pub var is_paused = false

// Whether another tab's change to the week has brought this one back to the title.
pub var was_overtaken = false

pub live season = @week.season
pub live damaged_day = @week.damaged_day
pub live is_held = not @holders.is_empty()
pub live is_in_booth = @screen is :on_air(_)
live is_running = @is_in_booth and not @is_paused
pub live next_episode = copy episodes.get(@season.reports.size)
pub live is_first_night = @season.reports.is_empty()

// The producer marks the dangerous words on the first night, and after that only if she's asked to.
pub live has_pencil = @is_first_night or saved.wants_pencil

pub fn carry_on() {
  @was_overtaken = false
  if @next_episode is none {
    @screen = :scrapbook
    play(old_agnes())
  } else {
    @screen = :briefing
  }
}

pub fn read_latest_clipping() { @screen = :morning(@season.reports.last() else return) }

// Forgets the latest broadcast, and all the gossip that came of it.
pub fn retake() {
  day = (@season.reports.last() else return).episode.day
  var detail = "{day}’s clipping will be thrown away, and the town will forget that night."
  if @damaged_day is some(damaged) {
    detail.add(" The damaged nights, from {damaged} on, will go too.")
  }

  ask_to_go_back(@season.reports.size - 1, "Do {day} again?", detail, "Start {day} over")
}

pub fn start_new_week() {
  detail = "This week’s clippings will be thrown away, and the town will forget everything."
  ask_to_go_back(0, "Start a new week?", detail, "Start over")
}

// If the player agrees, throws away all but the first few nights.
action ask_to_go_back(nights_kept: Int, question: Text, detail: Text, accept: Text) {
  skip if running

  if not await dialog.confirm(question, detail: detail, accept: accept, is_destructive: true) {
    return
  }

  shorter = replay(saved_nights(@season)[..nights_kept]).season
  if change_season(shorter) { carry_on() }
}

// Returns false if another tab got there first, and then this one follows it.
fn change_season(take changed: Season) -> Bool {
  if not saved.save_nights(saved_nights(changed)) { return false }
  @week = OpenedWeek { season: changed }
  true
}

task follow_other_tabs {
  run while saved.is_out_of_date

  // A question that's still open was about the old week.
  ask_to_go_back.stop()
  saved.load_nights()
  @week = replay(saved.nights)
  @screen = :title
  @was_overtaken = true
}

pub fn go_on_air(apology: Person?) {
  @screen = :on_air(@season.next_broadcast(apology: apology) else return)
  @is_paused = false
  @holders.clear()
  play(notes_for(:music))
}

pub fn toggle_word(position: Int) {
  if edit @screen is :on_air(show) { show.toggle(position) }
}

pub fn tap_button() {
  if edit @screen is :on_air(show) { show.press() }
}

pub fn hold_button(holder: Holder) {
  tap_button()
  _ = @holders.add(holder)
}

pub fn release_button(holder: Holder) { _ = @holders.swap_remove(holder) }
pub fn is_held_by(holder: Holder) -> Bool { @holders.has(holder) }

pub fn toggle_pause() {
  @is_paused = not @is_paused
  Speaker.hush()
}

pub fn toggle_mute() {
  saved.toggle_mute()
  Speaker.hush()
}

pub fn play(notes: [Note]) {
  // No sound ever waits on top of another for the speaker to wake.
  claim before Speaker.play(_) {
    last Speaker.is_asleep returned false or (Speaker.hush called and Speaker.play never called)
  }

  if saved.is_muted { return }
  if Speaker.is_asleep() { Speaker.hush() }
  Speaker.play(notes)
}

task run_tape {
  run while @is_running

  var last_frame = (await Window.next_frame()).round()
  loop {
    frame = (await Window.next_frame()).round()
    advance((frame - last_frame).to_int_clamped(0, longest_frame))
    last_frame = frame
  }
}

fn advance(elapsed: Size) {
  outputs = if edit @screen is :on_air(show) { show.advance(elapsed, @is_held) } else { return }
  for output in outputs { play(notes_for(output)) }
  if @screen is :on_air(show) and show.is_over() {
    var longer = @season
    longer.record(show)
    if change_season(longer) { read_latest_clipping() }
  }
}

// A key that's let go in another window is never reported, and the player can't be watching.
task pause_when_away {
  loop {
    await Window.wait_for(["blur", "visibilitychange"])
    @holders.clear()
    if @is_running { toggle_pause() }
  }
}
