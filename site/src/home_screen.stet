// The first screen lists the nights, by stage.
import icons { Icon }
import router
import widgets/relative_time { RelativeTime }
import ../../share/job { points_label }
import ../../src/account
import ../../src/drafts
import ../../src/nights { ListedNight, Stage }
import ./layout { Shell }
import ./marks { SkyIcon }
import ./outline_forms { NewNightDialog }

view HomeScreen() at "/" in Shell {
  live listed = await Server.nights.list()
  live is_instructor = await Server.account.is_instructor()
  var is_creating = false

  <main class="flow">
    <header>
      <hgroup>
        <h1>"Nights"</h1>
        <p>"Rank the jobs before you know the weather. Then watch the night play out."</p>
      </hgroup>
      if @is_instructor {
        <div class="row">
          <button
            class="ghost"
            on.click={
              id = await Server.drafts.load_sample()
              router.push("/nights/{id}")
            }
          >
            "Load a sample night"
          </button>
          <button class="primary" on.click={@is_creating = true}>
            <Icon name={icons.plus}/>"New night"
          </button>
        </div>
      }
    </header>
    if @is_creating { <NewNightDialog on.close={@is_creating = false}/> }
    if @listed.is_empty() {
      <div class="empty">
        <Icon name={icons.moon_star}/>
        <h2>"No nights yet"</h2>
        <p>"A night appears here as soon as an instructor opens it."</p>
      </div>
    }
    <Shelf heading="Open for lists" listed={@listed.filter(night => night.stage is :open)}/>
    <Shelf heading="Drafts" listed={@listed.filter(night => night.stage is :draft)}/>
    <Shelf heading="Revealed" listed={@listed.filter(night => night.stage is :revealed)}/>
  </main>
}

view Shelf(heading: Str, listed: [ListedNight]) {
  if listed.is_empty() { return }
  <section>
    <h2>{heading}</h2>
    <ul class="shelf" aria-label={heading}>
      for night in listed { <NightCard night={night}/> }
    </ul>
  </section>
}

view NightCard(night: ListedNight) {
  <li class="card stack">
    <hgroup>
      <h3><a href="/nights/{night.id}">{night.title}</a></h3>
      <p>"{night.hours.label()} · {night.job_count.with_noun("job", "jobs")}"</p>
    </hgroup>
    <div>
      <small class="muted">
        "Forecast · {night.outlook_count.with_noun("outlook", "outlooks")}"
      </small>
      <div class="forecast">
        for hour in night.hours.from..night.hours.to {
          if night.forecast.get(hour) is some(sky) {
            <span class="sky-{sky.name}">
              <SkyIcon sky={sky}/><span class="sr-only">{sky.label}</span>
            </span>
          } else {
            <span></span>
          }
        }
      </div>
    </div>
    <div class="row">
      <ProgressNote night={night}/>
      <small class="muted end">
        "{reached(night.stage)} " <RelativeTime at={night.since} is_past={true}/>
      </small>
    </div>
  </li>
}

view ProgressNote(night: ListedNight) {
  match (night.stage, night.progress) {
    (:draft, _) => <span class="status">"Hidden from trainees"</span>
    (:open, :no_list) => <span class="status warning">"Waiting for your list"</span>
    (:revealed, :no_list) => <span class="status">"You had no list"</span>
    (_, :barred) => <span class="status">"You can only rehearse"</span>
    (_, :handed_in) => <span class="status success">"Your list is in"</span>
    (_, :earned(points)) => <span class="status success">"You earned {points_label(points)}"</span>
    (_, :collected(lists)) => <span class="status primary">
      "{lists.with_noun("list", "lists")} handed in"
    </span>
  }
}

table reached(stage: Stage) -> Str {
  :draft    => "Drafted"
  :open     => "Opened"
  :revealed => "Revealed"
}
