// A button for one of Silas's habits, on a card in the notebook or in the glass's row.
import ./habit { Habit }

pub view HabitButton(habit: Habit, is_copied: Bool, is_picked: Bool, children: view(), ...button) {
  <button
    class="plain stationery"
    class.copied={is_copied}
    aria-label={if is_copied { "{habit.title}, copied" } else { habit.title }}
    aria-pressed={is_picked}
    ...
  >
    children()
    <span class="title">{habit.title}</span>
    if is_copied { <span class="ribbon">"copied"</span> }
  </button>
}
