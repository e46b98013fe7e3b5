// The routes for what customers may choose from when they open a ticket.
import server/http { Request, Response, Staff }
import server/verbs { Verbs }
import ./skills { Code }
import ./state { database, Offered }

pub fn add_routes(edit router: http.Router<Text>) {
  router.write("PUT /topics/:topic", offer_topic)
}

fn offer_topic(caller: Staff<Text>, request: Request, topic: Code) -> Response {
  database.write(request, caller, (state, _) => {
    state.topics.put(topic, Offered {})
    http.empty(204)
  })
}
