// What a merge would get wrong unless the diary is put right first.
import locale
import ../rules/diary { Diary }
import ../rules/merge/choices { Choices }
import ../rules/merge/newcomers { newcomers_by_record, newcomers_by_swap }
import ../rules/merge/nights { disputes }
import ../rules/name { Name }
import ../store

const most_disputes_listed = 5

pub view MergeWarnings(theirs: Diary, choices: Choices) {
  live disputed = disputes(store.diary, theirs)
  live added = newcomers_by_swap(store.diary, theirs, choices)

  if not @disputed.is_empty() {
    <div class="alert warning">
      <div class="stack">
        <p>
          "The two diaries differ on who covered {@disputed.size.with_noun("night", "nights")}, and merging goes by yours. "
          "If the file is right, first change your rota or record a swap."
        </p>
        <ul>
          for it in @disputed[..min(most_disputes_listed, @disputed.size)] {
            <li>
              "{locale.date(it.date)}: {it.theirs} in the file, {it.mine else "nobody"} in yours"
            </li>
          }
          if @disputed.size > most_disputes_listed {
            <li>"and {@disputed.size - most_disputes_listed} more"</li>
          }
        </ul>
      </div>
    </div>
  }
  <Newcomers what="swaps" added={@added}/>
  <Newcomers what="time off" added={newcomers_by_record(store.diary, theirs.time_off, choices)}/>
}

view Newcomers(what: Str, added: List<Name>) {
  if not added.is_empty() {
    <div class="alert warning">
      <p>
        "Merging adds {what} for someone new: {added.join(", ")}. "
        "If your diary has them under another name, first rename them to match, or they'll count as two people."
      </p>
    </div>
  }
}
