// What a drain knows of queue.json, by which it tells another command's change from a replacement.
import ./jobs { Queue }

pub type KnownFile {
  text: List<u8>,          // as the drain last saved or followed it
  attempt: Queue? = none,  // a later save that failed, and may have landed all the same
  is_replaced: Bool = false,
}

pub fn KnownFile.new(take text: List<u8>) -> KnownFile { KnownFile { text } }

pub fn KnownFile.matches(self, text: [u8]) -> Bool { @text == text }

pub fn KnownFile.last_text(self) -> List<u8> { @text }

pub fn KnownFile.update(edit self, take text: List<u8>) {
  @text = text
  @attempt = none
  @is_replaced = false
}

pub fn KnownFile.note_failed_save(edit self, queue: Queue) {
  @attempt = queue.without_finished_jobs()
}

// Whether commands could have made `saved` from `last`, which is the known text's queue, without
// settling an awaited ticket. Once that isn't so, it stays false, since commands could make a
// replacement look right.
pub fn KnownFile.admits(edit self, last: Queue, saved: Queue, awaited: Set<Text>) -> Bool {
  claim result
    == (not old @is_replaced
      and (saved.could_follow(last, awaited)
        or (@attempt is some(attempt) and saved.could_follow(attempt, awaited))))
  claim @is_replaced == not result

  follows = saved.could_follow(last, awaited)
    or (@attempt is some(attempt) and saved.could_follow(attempt, awaited))
  if not follows { @is_replaced = true }
  not @is_replaced
}
