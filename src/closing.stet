// Closing a season fixes its declarations and queues its draw. The draw is worked out in a job,
// since it can take seconds, and is saved whole in one change.
import cores
import error
import tasks
import server/http
import server/jobs
import server/saved_state { Tx }
import ./access
import ./carry_over
import ./sealed { SealedDraw }
import ./state { database, State }

// A job's value is the season's id.
data Draws {}
Draws is jobs.Queue { name = "draws" }

pub fn add_work(edit router: http.Router<Text>) {
  router.background(
    () => jobs.when_due(database, state => state.seasons.times(it => it.closes), close)
  )
  router.background(() => {
    // No season can open until this one is drawn, so the job is never given up.
    options = jobs.Options {
      give_up: :not_ever,
      try_timeout: 10m,
      limits: tasks.Limits { cpu: :total(5m) },
    }

    Draws {}.run(database, :exact, work_out, save, options)
  })
}

pub fn close(edit state: State, edit tx: Tx, season_id: Str) {
  require state.seasons.get(season_id)?.status == :open

  _ = state.seasons.update(season_id, season => { season.status = :drawing })
  queue_draw(edit tx, season_id)
}

fn queue_draw(edit tx: Tx, season_id: Str) {
  Draws {}.add(edit tx, owner: season_id, value: season_id)
}

fn work_out(job: jobs.Job<Text>) -> SealedDraw {
  (state, club, seed) = (database.state(), database.members(), Random.bytes(8).load_le64(0))
  drawn = cores.compute(() => sealed.draw_season(state.value, club.value, job.value, seed))
    else fail error.unavailable("the draw was interrupted")

  // Someone has just left, and their rows are about to be deleted.
  drawn else fail jobs.again_in(1s)
}

fn save(edit state: State, edit tx: Tx, season_id: Text, drawn: SealedDraw) {
  claim identical(state, old state) or sealed.saves_sound_draw(old state, state, season_id)

  // Someone left while it was being worked out, so it's drawn afresh without them.
  is_stale = drawn.rows.any(row => tx.members.get(row.owner) is none)
    or drawn.basis != state.declarations.all().under(season_id).to_list()
  if is_stale { return queue_draw(edit tx, season_id) }
  if state.seasons.get(season_id)?.status != :drawing {
    panic("a closed season has one job, until it's drawn")
  }

  _ = state.seasons.update(season_id, season => { season.status = :drawn })
  drawn.insert_into(edit state.placements, season_id)
  carry_over.start_handovers(edit state, tx.members, season_id)
  prove access.is_season_of(drawn.declarations, state.declarations, season_id)
  prove sealed.saves(old state, state, season_id, drawn.declarations, drawn.lists)
}
