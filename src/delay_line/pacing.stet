// Changes the delay where frames come in, by repeating, skipping or merging them.
part of delay_line

// What's done with a frame as it comes in.
type Pacing = keep | repeat | skip | merge

// The delay that pauses are lengthened or cut to reach.
fn wanted_delay(full_delay: Delay, news: Countdown?) -> Size {
  min(news?.wanted_delay() else full_delay, full_delay)
}

fn choose_pacing(
  part: Part,
  intake: Intake,
  delay: Size,
  full_delay: Delay,
  news: Countdown?,
) -> Pacing {
  wanted = wanted_delay(full_delay, news)

  // What a dump or a cut mutes airs as a pause, though the phrase goes on.
  airs_as: Part = if intake is :muting { :pause } else { part }
  match airs_as {
    :pause if delay < wanted => :repeat
    :pause if delay > wanted => :skip
    :speech(_) | :gap if news is some(left) and delay > left.max_delay() => :merge
    :speech(_) | :gap | :pause => :keep
  }
}

fn take_in(edit held: Deque<Slot>, slot: Slot, pacing: Pacing) {
  proved require if pacing is :merge { held.size > 0 }
  proved require are_in_order(held.items()), every earlier in held { is_in_order(earlier, slot) }
  proved require every word in held.items() + [slot] { (word.phrase else 0) <= word.said_at }
  claim are_in_order(held.items())

  match pacing {
    :keep => held.push_back(slot)

    // Repeating each frame doubles the pause at most, and keeps the sound of the room.
    :repeat => {
      held.push_back(slot)
      held.push_back(slot)
    }
    :skip => {}
    :merge => {
      previous = held.remove(held.size - 1)

      // The merged frame counts as the later of its words, if it has any.
      identity = if slot.phrase is none { previous } else { slot }
      frame = sound.crossfade(previous.frame, slot.frame)
      held.push_back(Slot { ..identity, frame, ends_at: slot.ends_at })
    }
  }
}
