// The routes by which managers define and test categories, and everyone reads them.
import error
import json { Json }
import server/http { Request, Response, SignedIn, Staff }
import server/verbs { Verbs }
import ./access
import ./definition { Definition, Slug, max_definition_bytes }
import ./fields { Title }
import ./matcher { Matcher }
import ./paging { Paging }
import ./state { database, Category }
import ./trial { Report }
import ./views { FieldView }

pub fn add_routes(edit router: http.Router<Text>) {
  router.read("GET /categories", list)
  router.read("GET /categories/:id", show)
  router.read("POST /categories/:id/extractions", extract)
  router.with(definition_limits, group => {
    group.write("PUT /categories/:id", publish)
    group.read("POST /categories/:id/trials", try_out)
  })
}

const definition_limits = http.Options { max_body: max_definition_bytes, cpu: 5s }

data Summary { id: Text, name: Text, version: Int }
data Summaries { categories: List<Summary>, next: Text? }
Summaries is Json { writes_null = true }

fn list(_: SignedIn<Text>, request: Request, paging: Paging) -> Summaries {
  database.read(request, state => {
    page = state.categories.all().page(paging.from, paging.limit, (id, category) => {
      Summary { id, name: category.definition.name, version: category.version }
    })

    Summaries { categories: page.items, next: page.next }
  })
}

data CategoryView is Json { id: Text, version: Int, definition: Definition }

fn show(_: SignedIn<Text>, request: Request, id: Slug) -> Response {
  database.read(request, state => {
    Category { version, definition } = error.found(state.categories.get(id))
    http.json_of(200, CategoryView { id, version, definition })
  })
}

data Sample is Json { title: Title }
data Extraction is Json { fields: Map<Text, FieldView> }

// Reads a title without saving it.
fn extract(_: SignedIn<Text>, request: Request, id: Slug, sample: Sample) -> Extraction {
  database.read(request, state => {
    matcher = error.found(state.matcher(id))
    Extraction { fields: views.of_fields(fields.extract(matcher.value, sample.title)) }
  })
}

data Published is Json { id: Text, version: Int }

// The version that the manager started from, so that two managers can't undo each other's work
// without knowing. A new category replaces version 0.
data Base is http.Query { replaces: Int = 0 }

fn publish(
  caller: Staff<Text>,
  request: Request,
  id: Slug,
  base: Base,
  definition: Definition,
) -> Response {
  database.write(request, caller, (state, _) => {
    current = state.categories.get(id)?.version else 0
    if base.replaces != current {
      fail error.conflict(
        "`replaces` must be the current version, {current}",
        code: "stale_version",
      )
    }

    if not definition.can_be_sent_back() {
      fail error.new(413, "the definition would be too large to send back", code: "too_large")
    }

    version = current + 1
    state.publish(id, Category { version, definition })
    http.json_of(if current == 0 { 201 } else { 200 }, Published { id, version })
  })
}

type BatchSize = Int where 1 <= it <= 10_000
data Batch is http.Query { from: Text = "", limit: BatchSize = 10_000 }

// The report is on one batch of the category's confirmed listings. `next` leads to the others.
data Trial { version: Int, confirmed_listings: Int, report: Report, next: Text? }
Trial is Json { writes_null = true }

// This is a `read` route, so the compiler checks that it saves nothing.
fn try_out(
  caller: Staff<Text>,
  request: Request,
  id: Slug,
  batch: Batch,
  definition: Definition,
) -> Trial {
  database.read(request, state => {
    version = error.found(state.categories.get(id)).version
    current = state.matcher(id) else panic("each category has a matcher")
    rows = state.listings.all_with_key(it => it.confirmed_in, id)
    page = rows.page(
      batch.from,
      batch.limit,
      max_bytes: 32_000_000,
      to_item: ((_, listing_id), stored) => {
        (copy listing_id, try access.read_for_trial(caller, stored))
      },
    )

    Trial {
      version,
      confirmed_listings: state.listings.count_by(it => it.confirmed_in, id),
      report: trial.compare(current.value, Matcher.new(definition), page.items),
      next: page.next,
    }
  })
}
