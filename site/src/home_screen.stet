// The first screen lists the nights, by stage.
import icons { Icon }
import router
import widgets/relative_time { RelativeTime }
import ../../src/account
import ../../src/drafts
import ../../src/nights { ListedNight, Stage }
import ./layout { Shell }
import ./outline_forms { NewNightDialog }

view HomeScreen() at "/" in Shell {
  live listed = await Server.nights.list()
  live is_instructor = await Server.account.is_instructor()
  var is_creating = false

  <main class="flow">
    <header>
      <hgroup>
        <h1>"Nights"</h1>
        <p>"Rank the jobs before you know the weather. Then watch the night play out."</p>
      </hgroup>
      if @is_instructor {
        <div class="row">
          <button
            class="ghost"
            on.click={
              id = await Server.drafts.load_sample()
              router.push("/nights/{id}")
            }
          >
            "Load a sample night"
          </button>
          <button class="primary" on.click={@is_creating = true}>
            <Icon name={icons.plus}/>"New night"
          </button>
        </div>
      }
    </header>
    if @is_creating { <NewNightDialog on.close={@is_creating = false}/> }
    if @listed.is_empty() {
      <div class="empty">
        <Icon name={icons.moon_star}/>
        <h2>"No nights yet"</h2>
        <p>"A night appears here as soon as an instructor opens it."</p>
      </div>
    }
    <Shelf heading="Open for lists" listed={@listed.filter(night => night.stage is :open)}/>
    <Shelf heading="Drafts" listed={@listed.filter(night => night.stage is :draft)}/>
    <Shelf heading="Revealed" listed={@listed.filter(night => night.stage is :revealed)}/>
  </main>
}

view Shelf(heading: Str, listed: [ListedNight]) {
  if listed.is_empty() { return }
  <section>
    <h2>{heading}</h2>
    <ul class="shelf" aria-label={heading}>
      for night in listed { <NightCard night={night}/> }
    </ul>
  </section>
}

view NightCard(night: ListedNight) {
  <li class="card stack">
    <hgroup>
      <h3><a href="/nights/{night.id}">{night.title}</a></h3>
      <p>"{night.hours.label()} · {night.job_count.with_noun("job", "jobs")}"</p>
    </hgroup>
    <div class="row">
      <small class="muted end">
        "{reached(night.stage)} " <RelativeTime at={night.since} is_past={true}/>
      </small>
    </div>
  </li>
}

table reached(stage: Stage) -> Str {
  :draft    => "Drafted"
  :open     => "Opened"
  :revealed => "Revealed"
}
