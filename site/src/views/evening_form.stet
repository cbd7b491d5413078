// The part of the form that says who is playing, and until when.
import locale
import time { TimeOfDay }
import ../rules/entries
import ../rules/timetable
import ../state/setup

pub view EveningForm() {
  <section class="panel">
    <h2>"Your evening"</h2>
    <div class="fields">
      <label>
        "Players"
        <input
          type="number"
          min="2"
          max="30"
          value={setup.form.players}
          on.input={setup.change(it => it.players = copy value)}
        />
      </label>
      <label>
        "Home by"
        <input type="time" value={local_time(setup.form.finish)} on.input={set_finish(value)}/>
      </label>
      <label>
        "Levels"
        <select
          value={setup.form.level_minutes}
          on.change={setup.change(it => it.level_minutes = value)}
        >
          <option value="">"Auto"</option>
          for minutes in timetable.level_choices {
            <option value="{minutes}">"{minutes} min"</option>
          }
        </select>
      </label>
      <label>
        "Breaks"
        <select
          value={setup.form.break_minutes}
          on.change={setup.change(it => it.break_minutes = value)}
        >
          for minutes in [5, 10, 15, 20] { <option value="{minutes}">"{minutes} min"</option> }
        </select>
      </label>
    </div>
    <label>
      "Rebuys and late arrivals"
      <select
        value={setup.form.entries_through}
        on.change={setup.change(it => it.entries_through = value)}
      >
        <option value="">"None"</option>
        for level in 1..=entries.latest_level {
          <option value="{level}">"Through level {level}"</option>
        }
      </select>
    </label>
    <label>
      "Names, if you like"
      <textarea
        rows="1"
        placeholder="Ada, Bo, Cy…"
        value={setup.form.names}
        on.input={setup.change(it => it.names = copy value)}
      ></textarea>
    </label>
  </section>
}

fn local_time(moment: Moment) -> TimeOfDay {
  time.time_of_day(moment + (locale.utc_offset(moment) else 0s))
}

fn set_finish(time_of_day: TimeOfDay) {
  now = Clock.now()
  finish = next_moment_at(time_of_day, now) else return
  setup.change(it => it.set_finish(finish, now))
}

// A time that has already gone by today, such as 1 AM, means tomorrow.
fn next_moment_at(time_of_day: TimeOfDay, now: Moment) -> Moment? {
  today = try locale.local_date(now)
  moment = try locale.moment_at(today, time_of_day)
  if moment > now { moment } else { locale.moment_at(try today.plus_days(1), time_of_day) }
}
