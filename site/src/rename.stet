// A button that renames a person or a cause.
import icons { Icon }
import widgets/dialog
import ./local_time { HoldDates }
import ./rules/name { Name, read_name }

// `all` has every name of the same kind. Taking one of those is a merge, unless it's a rota mate's.
pub view RenameButton(name: Name, all: List<Name>, rota_mates: List<Name> = [], on.rename: Name) {
  var typed: Text? = none
  live others = all.filter(other => other != name)
  live chosen = read_name(@typed else "", @others)
  live is_taken = @chosen is some(found) and @others.has(found)
  live is_refused = @chosen is some(found) and rota_mates.has(found)

  fn save() {
    new_name = @chosen else return
    @typed = none
    on.rename(new_name)
  }

  <button
    class="ghost icon small"
    aria-label="Rename {name}"
    data-tip="Rename"
    on.click={@typed = name}
  >
    <Icon name={icons.pencil}/>
  </button>
  if @typed is some(text) {
    <HoldDates/>
    <dialog.Dialog class="rename" aria-label="Rename" on.close={@typed = none}>
      <h2>"Rename {name}"</h2>
      <form autocomplete="off" on.submit={save()}>
        <label>"New name" <input autofocus value={text} on.input={@typed = value}/></label>
        if @is_taken {
          <p class="alert warning">
            if @is_refused {
              "Someone else has that name. A rota has them both, so they can't be merged."
            } else {
              "That one exists, so the two will be merged for good."
            }
          </p>
        }
        <footer>
          <button type="button" on.click={@typed = none}>"Cancel"</button>
          <button class="primary" disabled={@chosen is none or @is_refused}>
            if @is_taken and not @is_refused { "Merge" } else { "Save" }
          </button>
        </footer>
      </form>
    </dialog.Dialog>
  }
}
