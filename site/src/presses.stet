// Decides whether a press was meant, so that none answers or puts off a question that nobody has
// read.
import ./actions { Choice }
import ./current
import ./sight

pub type Reply = choose(Choice) | put_off

type Press = click | second_click | key | held_key

pub fn on_key(event: KeyEvent, reply: Reply) {
  handle(if event.repeat { :held_key } else { :key }, reply)
}

pub fn on_click(event: PointerEvent, reply: Reply) {
  press: Press = match event.click_count {
    // Enter or Space, on a button that may have been scrolled away since it got the focus.
    0 => :key
    2 => :second_click
    else => :click
  }

  handle(press, reply)
}

fn handle(press: Press, reply: Reply) {
  if current.turn is none { return }
  match press {
    :click => give(reply)
    :key => if sight.is_question_in_sight() { give(reply) } else { sight.show_question() }
    :second_click | :held_key => {}
  }
}

fn give(reply: Reply) {
  match reply {
    :choose(choice) => actions.choose(choice)
    :put_off => actions.put_off()
  }
}
