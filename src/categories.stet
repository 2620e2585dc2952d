// The routes by which managers define categories.
import error
import json { Json }
import server/http { Request, Response, Staff }
import server/verbs { Verbs }
import ./definition { Definition, Slug }
import ./matcher { Matcher }
import ./state { database, Category }

pub fn add_routes(edit router: http.Router<Text>) { router.write("PUT /categories/:id", publish) }

data Published is Json { id: Text, version: Int }

// The version that the manager started from, so that two managers can't undo each other's work
// without knowing. A new category replaces version 0.
data Base is http.Query { replaces: Int = 0 }

fn publish(
  caller: Staff<Text>,
  request: Request,
  id: Slug,
  base: Base,
  definition: Definition,
) -> Response {
  _ = request.compute(() => Matcher.new(definition))
  database.write(request, caller, (state, _) => {
    current = state.categories.get(id)?.version else 0
    if base.replaces != current {
      fail error.conflict(
        "`replaces` must be the current version, {current}",
        code: "stale_version",
      )
    }

    version = current + 1
    state.categories.put(id, Category { version, definition })
    http.json_of(if current == 0 { 201 } else { 200 }, Published { id, version })
  })
}
