// The routes for what editors draft. None of it is seen by the public until it's released.
import error
import format { Flat }
import json { Json }
import server/http { Request, Response }
import server/verbs { Verbs }
import ./access { Editor }
import ./names { Slug, check_visible }
import ./paging { Batch, Wanted }
import ./state { database }
import ./template { Filter, Template }

pub fn add_routes(edit router: http.Router<Text>) {
  router.read("GET /filters", list_filters)

  // allow(mass-assignment): an editor sets all of a filter.
  router.write("PUT /filters/:id", put_filter)
  router.write("DELETE /filters/:id", delete_filter)
  router.read("GET /templates", list_templates)

  // allow(mass-assignment): an editor sets all of a template.
  router.write("PUT /templates/:id", put_template)
  router.write("DELETE /templates/:id", delete_template)
}

data FilterReply is Json { id: Text, filter: Flat<Filter> }

fn list_filters(_: Editor, request: Request, wanted: Wanted) -> Batch<FilterReply> {
  database.read(request, state => {
    page = state.filters.all()
      .page(wanted.from, wanted.limit, (id, filter) => FilterReply { id, filter: Flat(filter) })
    Batch { items: page.items, next: page.next }
  })
}

fn put_filter(editor: Editor, request: Request, id: Slug, filter: Filter) -> Response {
  database.write(request, editor.caller, (state, _) => {
    check_visible("wording", filter.wording)
    state.filters.put(id, filter)
    http.json_of(200, FilterReply { id, filter: Flat(filter) })
  })
}

fn delete_filter(editor: Editor, request: Request, id: Slug) -> Response {
  database.write(request, editor.caller, (state, _) => {
    if not state.filters.has(id) { fail error.not_found() }
    state.filters.remove(id)
    http.empty(204)
  })
}

data TemplateReply is Json { id: Text, template: Flat<Template> }

fn list_templates(_: Editor, request: Request, wanted: Wanted) -> Batch<TemplateReply> {
  database.read(request, state => {
    page = state.templates.all().page(wanted.from, wanted.limit, (id, template) => {
      TemplateReply { id, template: Flat(template) }
    })

    Batch { items: page.items, next: page.next }
  })
}

fn put_template(editor: Editor, request: Request, id: Slug, template: Template) -> Response {
  database.write(request, editor.caller, (state, _) => {
    for slot, filter_ids in template.slots {
      at = filter_ids.find_where(filter_id => not state.filters.has(filter_id)) else continue
      unknown = error.new(422, "isn't a permitted filter", code: "unknown_filter")
      fail error.with_field(unknown, "slots.{slot}[{at}]")
    }

    state.templates.put(id, template)
    http.json_of(200, TemplateReply { id, template: Flat(template) })
  })
}

fn delete_template(editor: Editor, request: Request, id: Slug) -> Response {
  database.write(request, editor.caller, (state, _) => {
    if not state.templates.has(id) { fail error.not_found() }
    state.templates.remove(id)
    http.empty(204)
  })
}
