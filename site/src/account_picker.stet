// A field for picking accounts. Anyone may join, with an address or a name that's like another's,
// so it never guesses who was meant. combobox.MultiSelect would: its Enter takes the first match.
import text_search
import unicode
import widgets/combobox { Option }
import ../../src/people { Person }
import ./wording { account_of }

pub view AccountPicker(
  label: Str,
  accounts: [Person],
  edit chosen: List<Option>,
  edit typed: Text,
) {
  live search: Text = unicode.trim(@typed)
  live offered = accounts
    .filter(person => is_found(person, @search) and not @chosen.any(it => it.value == person.id))
    .sorted_by(person => not has_address(person, @search))
  live is_whole_address = @offered.first() is some(first) and has_address(first, @search)
  live list = combobox.choices(
    @offered.map(person => as_option(person)),
    mode: if @is_whole_address { :auto_highlight } else { :suggest },
    on.pick: pick(value),
  )

  var last_change = ""

  fn pick(option: Option) {
    @chosen.push(option)
    @typed = ""
    @last_change = "Added: {option.label}"
  }

  fn remove(option: Option) {
    @chosen.retain(it => it.value != option.value)
    @last_change = "Removed: {option.label}"
    Window.focus("account-search")
  }

  fn press(key: KeyEvent) {
    if key.key == "Enter" and @list.active is none and not @search.is_empty() {
      key.prevent_default()
      if @is_whole_address { @list.pick(0) }
    } else if key.key == "Backspace" and @typed.is_empty() and not key.repeat {
      if @chosen.last() is some(option) { remove(copy option) }
    } else {
      _ = @list.press(key)
    }
  }

  <div class="multi-select">
    for option in @chosen key option.value {
      <span class="chip">
        <span>{option.label}</span>
        <button
          type="button"
          class="plain chip-remove"
          aria-label="Remove: {option.label}"
          on.click={remove(option)}
        >
          "×"
        </button>
      </span>
    }
    <input
      id="account-search"
      role="combobox"
      aria-label={label}
      aria-autocomplete="list"
      aria-expanded={@list.is_showing}
      aria-controls={@list.id}
      aria-activedescendant={@list.active_id}
      autocomplete="off"
      autofocus
      value={edit @typed}
      on.input={@list.start_over()}
      on.click={@list.open()}
      on.keydown={press(event)}
      on.blur={@list.close()}
    />
    <combobox.Listbox
      list={@list}
      no_options={
        if @search.is_empty() { "" } else { "Nobody matches. You can invite them under People." }
      }
    >
      view row(option) { {option.label} }
    </combobox.Listbox>
    <span class="sr-only" role="status">{@last_change}</span>
  </div>
}

fn as_option(person: Person) -> Option {
  Option { value: person.id, label: account_of(person.email, person.name) }
}

// An address isn't looked for in names, where anyone could have put it.
fn is_found(person: Person, search: Str) -> Bool {
  text_search.contains(person.email, search)
    or (not search.has('@') and text_search.contains(person.name, search))
}

// A few other characters have a lower case from a to z, as the sign for kelvins has k.
fn has_address(person: Person, address: Str) -> Bool {
  text_search.equals_no_case(person.email, address)
    and person.email.is_ascii() == address.is_ascii()
}
