// The check-in form's verdict. The page keeps a form's entries through Back and a reload by itself,
// but drops them all if the tester has moved from one radio button to another, unless the form
// comes back with that one checked. So the tab stores each form's verdict until it's saved.
import icons { Icon }
import json
import ../../share/status { Verdict }

// A bookmark opens one form's id again and again, so a verdict is stored with its `fighters`.
pub view VerdictChoice(form_id: Text, fighters: List<Int>) {
  var verdict = stored(form_id, fighters)

  task keep {
    restart on @verdict, fighters

    if @verdict is some(given) {
      _ = Storage.set(:session, storage_key(form_id), json.encode((fighters, given.name)))
    }
  }

  <fieldset name="verdict" class="verdicts">
    <legend>"Verdict"</legend>
    <label class="verdict" data-status="fresh">
      <RadioButton choice={:sound} verdict={edit @verdict}/>
      <Icon name={icons.check}/>
      <span><strong>"Sound"</strong><small>"It plays as it should."</small></span>
    </label>
    <label class="verdict" data-status="broken">
      <RadioButton choice={:broken} verdict={edit @verdict}/>
      <Icon name={icons.x}/>
      <span><strong>"Broken"</strong><small>"A designer needs to look."</small></span>
    </label>
  </fieldset>
}

view RadioButton(choice: Verdict, edit verdict: Verdict?) {
  <input
    type="radio"
    name="verdict"
    value={choice}
    aria-label={choice.label}
    checked={@verdict == choice}
    on.change={@verdict = choice}
    required
  />
}

pub fn forget(form_id: Str) { _ = Storage.set(:session, storage_key(form_id), none) }

fn stored(form_id: Str, fighters: [Int]) -> Verdict? {
  text = try Storage.get(:session, storage_key(form_id))
  (given_on, name) = try json.try_decode<(List<Int>, Text)>(text)
  if given_on == fighters { Verdict.from_name(name) } else { none }
}

fn storage_key(form_id: Str) -> Text { "verdict-{form_id}" }
