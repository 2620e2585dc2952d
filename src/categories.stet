// The routes by which managers define categories, and everyone reads them.
import error
import json { Json }
import server/http { Request, Response, SignedIn, Staff }
import server/verbs { Verbs }
import ./definition { Definition, Slug }
import ./fields { Title }
import ./paging { Paging }
import ./state { database, Category }
import ./views { FieldView }

pub fn add_routes(edit router: http.Router<Text>) {
  router.read("GET /categories", list)
  router.read("GET /categories/:id", show)
  router.read("POST /categories/:id/extractions", extract)
  router.with(definition_limits, group => group.write("PUT /categories/:id", publish))
}

// A definition may list tens of thousands of brands.
pub const definition_limits = http.Options { max_body: 2_000_000, cpu: 5s }

data Summary { id: Text, name: Text, version: Int }
data Summaries { categories: List<Summary>, next: Text? }
Summaries is Json { writes_null = true }

fn list(_: SignedIn<Text>, request: Request, paging: Paging) -> Summaries {
  database.read(request, state => {
    page = state.categories.all().page(paging.from, paging.limit, (id, category) => {
      Summary { id, name: category.definition.name, version: category.version }
    })

    Summaries { categories: page.items, next: page.next }
  })
}

data CategoryView is Json { id: Text, version: Int, definition: Definition }

fn show(_: SignedIn<Text>, request: Request, id: Slug) -> Response {
  database.read(request, state => {
    Category { version, definition } = error.found(state.categories.get(id))
    http.json_of(200, CategoryView { id, version, definition })
  })
}

data Sample is Json { title: Title }
data Extraction is Json { fields: Map<Text, FieldView> }

// Reads a title without saving it.
fn extract(_: SignedIn<Text>, request: Request, id: Slug, sample: Sample) -> Extraction {
  database.read(request, state => {
    matcher = error.found(state.matcher(id))
    Extraction { fields: views.of_fields(fields.extract(matcher.value, sample.title)) }
  })
}

data Published is Json { id: Text, version: Int }

// The version that the manager started from, so that two managers can't undo each other's work
// without knowing. A new category replaces version 0.
data Base is http.Query { replaces: Int = 0 }

fn publish(
  caller: Staff<Text>,
  request: Request,
  id: Slug,
  base: Base,
  definition: Definition,
) -> Response {
  database.write(request, caller, (state, _) => {
    current = state.categories.get(id)?.version else 0
    if base.replaces != current {
      fail error.conflict(
        "`replaces` must be the current version, {current}",
        code: "stale_version",
      )
    }

    version = current + 1
    state.publish(id, Category { version, definition })
    http.json_of(if current == 0 { 201 } else { 200 }, Published { id, version })
  })
}
