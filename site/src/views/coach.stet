// The lesson's current task, and the row of all of its tasks.
import icons { Icon }
import ../player
import ../rules/lessons { Task }

pub view Coach() {
  <section class="coach" aria-label="First lesson">
    <div class="words" role="status">
      <p key={player.lesson.current}><Words task={player.lesson.current}/></p>

      // These keep room for the longest words, so that the qin doesn't move under a finger.
      for task in Task.all { <p class="spacer"><Words task={task}/></p> }
      <p class="spacer"><Words task={none}/></p>
    </div>
    <ol>
      for task in Task.all {
        is_done = player.lesson.done.has(task)
        <li>
          <button
            class="plain"
            class.done={is_done}
            aria-label={if is_done { "{task.title}, done" } else { "{task.title}" }}
            aria-current={player.lesson.current == task}
            on.click={player.choose_task(task)}
          >
            if is_done { <Icon name={icons.check}/> } else { "{Int(task) + 1}" }
          </button>
        </li>
      }
    </ol>
  </section>
}

view Words(task: Task?) {
  if task is some(shown) {
    <b>"{shown.title}. "</b>{shown.instruction}
  } else {
    <b>"That's the whole lesson. "</b>
    "Try sweeping across the strings at one dot, and then at another."
  }
}
