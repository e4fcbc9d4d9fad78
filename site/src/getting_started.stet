// Tells the supervisor of a new store what's left to set up, and goes once that's done.
import icons { Icon }
import ../../src/jobs
import ../../src/shelf

pub view GettingStarted(has_workers: Bool) {
  live all_jobs = Server.jobs.list()
  live stock = Server.shelf.list()

  has_jobs = has_workers or not (@all_jobs else return).is_empty()
  has_sizes = not (@stock else return).is_empty()

  if not (has_sizes and has_workers) {
    <article class="card stack">
      <h2>"Set up your store"</h2>
      <ol class="list">
        <Step is_done={has_jobs} href="/allowances">
          "Add your jobs and their allowances, and check the time zone"
        </Step>
        <Step is_done={has_sizes} href="/shelf">"Put your sizes and stock on the shelf"</Step>
        <Step is_done={has_workers} href="/people">
          "Invite a storekeeper and your workers, each with a job"
        </Step>
      </ol>
    </article>
  }
}

view Step(is_done: Bool, href: Href, children: view()) {
  <li class.to-do={not is_done}>
    if is_done {
      <Icon name={icons.circle_check} class="success"/>
      <div class="muted"><span class="sr-only">"Done: "</span>children()</div>
    } else {
      <Icon name={icons.circle_dashed}/>
      <div><a href={href}>children()</a></div>
    }
  </li>
}
