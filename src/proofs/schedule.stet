// What stays true while the schedule's index is built.
part of schedule

// The index has all of the earlier clients' leads, and the first `done` of this client's.
spec fn is_indexed_up_to(
  client: Int,
  done: Int,
  all_leads: [List<Lead>],
  clients_at: Map<Text, List<Size>>,
) -> Bool {
  require 0 <= client < all_leads.size and 0 <= done <= all_leads[client].size

  leads = all_leads[client]
  (every earlier in 0..client {
    every lead in all_leads[earlier] {
      clients_at.get(lead.number) is some(listed) and listed.has(earlier)
    }
  })
    and (every at in 0..done {
      clients_at.get(leads[at].number) is some(listed) and listed.has(client)
    })
    and every number, listed in clients_at {
      every place, each in listed {
        (each < client or (each == client and any at in 0..done { leads[at].number == number }))
          and every earlier in 0..place { listed[earlier] < each }
      }
    }
}
