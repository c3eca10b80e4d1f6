// An arrow key is sent as Esc, `[` and a letter, and on a slow connection those arrive as three
// keys. This tells them from keys that were typed, so that the `[` doesn't move a pool.
import extra/tui { Event }

const longest_split = 1s

// A `stray_bracket` is a `[` just after Esc. One that comes too late for that can't be told from a
// typed one, so the capital letter after any `[` may be the `rest_of_arrow`.
pub type Reading = typed | stray_bracket | rest_of_arrow

type ArrowStart = escape(at: Duration) | bracket

// It remembers the last key, if an arrow key may have begun with that.
pub type ArrowWatch { start: ArrowStart? = none }

pub fn ArrowWatch.new() -> ArrowWatch { ArrowWatch {} }

pub fn ArrowWatch.read(edit self, event: Event, now: Duration) -> Reading {
  start = @start.take()
  match event {
    :key(:escape, _) => @start = :escape(now)
    :key(:char('['), :plain) => {
      if start is some(:escape(at)) and now - at <= longest_split { return :stray_bracket }
      @start = :bracket
    }
    :key(:char('A'..='Z'), :plain) if start is some(:bracket) => return :rest_of_arrow
    else => {}
  }

  :typed
}
