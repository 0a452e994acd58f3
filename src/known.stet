// What a drain knows of queue.json, by which it tells another command's change from a replacement.
import ./jobs { Queue }

pub type KnownFile {
  text: List<u8>,                   // as the drain last saved or followed it
  attempt: Queue? = none,           // a later save that failed, and may have landed all the same
  awaited: Set<Text> = Set(),       // the tickets that no command can have settled since
  just_awaited: Set<Text> = Set(),  // those that one may have settled before the wait began
  is_replaced: Bool = false,
}

pub fn KnownFile.new(take text: List<u8>) -> KnownFile { KnownFile { text } }

pub fn KnownFile.matches(self, text: [u8]) -> Bool { @text == text }

pub fn KnownFile.last_text(self) -> List<u8> { @text }

pub fn KnownFile.update(edit self, take text: List<u8>) {
  @text = text
  @attempt = none
  @is_replaced = false
}

pub fn KnownFile.note_failed_save(edit self, queue: Queue) {
  @attempt = queue.without_finished_jobs()
}

pub fn KnownFile.await(edit self, ticket: Text) { _ = @just_awaited.add(ticket) }

// Call this once the queue has been locked and followed, so that every earlier `settle` is known.
pub fn KnownFile.confirm_waits(edit self) {
  @awaited.add_all(@just_awaited)
  @just_awaited.clear()
}

pub fn KnownFile.stop_awaiting(edit self, ticket: Str) {
  _ = @awaited.swap_remove(ticket)
  _ = @just_awaited.swap_remove(ticket)
}

// Whether commands could have made `saved` from `last`, which is the known text's queue. Once that
// isn't so, it stays false, since commands could make a replacement look right.
pub fn KnownFile.admits(edit self, last: Queue, saved: Queue) -> Bool {
  claim result
    == (not old @is_replaced
      and (saved.could_follow(last, @awaited)
        or (@attempt is some(attempt) and saved.could_follow(attempt, @awaited))))
  claim @is_replaced == not result

  follows = saved.could_follow(last, @awaited)
    or (@attempt is some(attempt) and saved.could_follow(attempt, @awaited))
  if not follows { @is_replaced = true }
  not @is_replaced
}
