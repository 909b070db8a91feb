// Where one caller is in the call, and where each key takes them.

import ./language { Key, Language, Page, language_for, second_page_key }
import ./plan { MenuId, Plan, QueueId, Target }

pub const repeat_key: Key = '#'

// The key that a caller chose in a menu. It's the same in every language.
pub data Answer { menu: MenuId, key: Key }

pub type Stage = ringing | languages(Page) | question | holding

pub type Flow {
  pub readonly plan: Plan,
  pub readonly stage: Stage = :ringing,
  // This is none until the caller has chosen one.
  pub readonly language: Language? = none,
  pub readonly menu: MenuId = 0,
  pub readonly answers: List<Answer> = [],
  // This is none until the caller is done with the menus.
  pub readonly queue: QueueId? = none,
}
  claim @menu < @plan.menus.size

pub fn Flow.new(plan: Plan) -> Flow { Flow { plan } }

// Each of the next few methods takes one event, and returns whether the caller moved, and so needs
// a new prompt.

pub fn Flow.answer(edit self) -> Bool {
  if @stage is not :ringing { return false }
  @stage = :languages(:first)
  true
}

pub fn Flow.press(edit self, key: Key) -> Bool {
  if @stage is :ringing { return false }
  if not @choose(key) { @ask_again() }
  true
}

pub fn Flow.finish_prompt(edit self) -> Bool { @stage is :holding }

// Does what the key stands for. Returns false, and changes nothing, if it stands for nothing here.
fn Flow.choose(edit self, key: Key) -> Bool {
  if key == repeat_key {
    @ask_again()
    return true
  }

  match @stage {
    :languages(page) => @choose_language(page, key)
    :question => @choose_answer(key)
    :ringing | :holding => false
  }
}

fn Flow.choose_language(edit self, page: Page, key: Key) -> Bool {
  if key == second_page_key {
    @stage = :languages(:second)
    return true
  }

  @language = language_for(page, key) else return false
  @enter_menu(@menu)
  true
}

fn Flow.choose_answer(edit self, key: Key) -> Bool {
  target = @plan.menus[@menu].target_for(key) else return false
  @answers.push(Answer { menu: @menu, key })
  match target {
    :menu(next) => {
      // Going back to a menu withdraws its answer, and those that followed from it.
      if @answers.find_where(answer => answer.menu == next) is some(at) { @answers.truncate(at) }
      @enter_menu(next)
    }
    :queue(queue) => @enter_queue(queue)
  }

  true
}

fn Flow.ask_again(edit self) {
  if @stage is :languages(_) { @stage = :languages(:first) }
}

fn Flow.enter_menu(edit self, menu: MenuId) {
  proved require menu < @plan.menus.size

  @menu = menu
  @stage = :question
}

fn Flow.enter_queue(edit self, queue: QueueId) {
  @queue = queue
  @stage = :holding
}
