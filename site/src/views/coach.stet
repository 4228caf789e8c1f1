// The lesson's current task, and the row of all of its tasks.
import icons { Icon }
import ../player
import ../rules/lessons { Task }

pub view Coach() {
  <section class="coach" aria-label="First lesson">
    <div class="words" role="status">
      if player.lesson.current is some(task) {
        <p key={task}><b>"{task.title}. "</b>{task.instruction}</p>
      } else {
        <p>
          <b>"That's the whole lesson. "</b>
          "Try sweeping across the strings at one dot, and then at another."
        </p>
      }
    </div>
    <ol>
      for task in Task.all {
        is_done = player.lesson.done.has(task)
        <li>
          <button
            class="plain"
            class.done={is_done}
            aria-label={if is_done { "{task.title}, done" } else { "{task.title}" }}
            aria-current={player.lesson.current == task}
            on.click={player.choose_task(task)}
          >
            if is_done { <Icon name={icons.check}/> } else { "{Int(task) + 1}" }
          </button>
        </li>
      }
    </ol>
  </section>
}
