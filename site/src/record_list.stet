// Who has done what to an amendment, newest first.
import ../../share/dates { written }
import ../../src/record_lines { RecordLine }

pub view RecordList(lines: List<RecordLine>) {
  <h2 class="eyebrow">"Record"</h2>
  <ul class="list record">
    for index, line in lines.reversed() key index {
      <li>
        <div>
          <b>{line.what}</b>
          if line.reason is some(reason) { <p>{reason}</p> }
          <small>
            "{line.who}, {written(line.day)}"
            if line.time is some(time) { " at {time}" }
          </small>
        </div>
      </li>
    }
  </ul>
}
