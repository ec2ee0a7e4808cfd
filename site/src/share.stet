// A percentage with a bar, for a table's cell.
import ./words { percent }

pub view Share(part: Int, whole: Int) {
  <span class="share">
    <span class="track"><i style.width="{F64(part) * 100.0 / F64(max(whole, 1))}%"></i></span>
    {percent(part, whole)}
  </span>
}
