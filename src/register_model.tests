// Runs generated records, corrections, retirements and deadlines on the server and on a plain list
// of who has had which registration, and compares the two. It calls none of the server's code.
import server/scenarios { day, hour, kill, start, wait }
import ./scene {
  is_refused, log_in, publish_roof, put_off_to, record_as, record_of, retire_account, sign_up,
  with_server,
}

with scenarios

// There are few of each, so that registrations often change hands.
type Holder = ann | bo | cy | di
type Number = r1 | r2 | r3 | r4
type Days = Int where 1 <= it <= 3
type Position = Int where 0 <= it <= 3

type Step =
  | record(Holder, Number, all_accounts: Bool?)
  | retire(Holder)
  | publish(Days)
  | put_off(Position, Days)
  | next_day
  | crash

type Steps = List<Step> where 12 <= it.size <= 36

// `could_bid` has each account that has been a firm while the tender was open, under each of its
// registrations.
data OpenTender { path: Text, closes_at: Moment, could_bid: List<(Holder, Number)> }

test "no registration can bid on a tender from two accounts, and no other record is refused" (
  steps: Steps,
) {
  set_time_limit(120s)
  with_server(() => {
    admin = log_in("chair")
    accounts = Holder.all.map(holder => sign_up(holder.name))
    newcomer = sign_up("newcomer")
    var register = List<(Holder, Number)>(), retired = List<(Holder, Number)>()
    var tenders = List<OpenTender>()
    for step in steps {
      match step {
        :record(holder, number, all_accounts) => {
          shown = register + retired
          sharing = match shown.first_where(held => held.0 == holder)?.1 {
            some(was) if was != number => shown.filter(held => held.1 == was).map(held => held.0)
            else => List.filled(1, holder)
          }

          moved = sharing.filter(each => each == holder or all_accounts == true)
          active = moved.filter(each => not retired.any(held => held.0 == each))
          is_anothers = (register + tenders.flat_map(tender => tender.could_bid)).any(
            held => held.1 == number and active.any(each => each != held.0)
          )
          is_unclear = sharing.size > 1 and all_accounts is none
          reply = record_as(admin, accounts[Int(holder)], number.name.upper_ascii(), all_accounts)
          expect reply.status() == if is_anothers or is_unclear { 409 } else { 200 }
          expect is_refused(reply, 409, "shared_registration") == is_unclear
          if reply.status() == 200 {
            for edit held in retired {
              if moved.has(held.0) { held.1 = number }
            }

            for each in active {
              register.retain(held => held.0 != each)
              register.push((each, number))
              for edit tender in tenders { tender.could_bid.push((each, number)) }
            }
          }
        }
        :retire(holder) => {
          is_recorded = (register + retired).any(held => held.0 == holder)
          status = retire_account(admin, accounts[Int(holder)]).status()
          expect status == if is_recorded { 200 } else { 404 }
          retired += register.filter(held => held.0 == holder)
          register.retain(held => held.0 != holder)
        }
        :publish(days) => {
          open_for = day * days - hour
          path = publish_roof(admin, open_for)
          tenders.push(OpenTender { path, closes_at: Clock.now() + open_for, could_bid: register })
        }
        :put_off(position, days) => if not tenders.is_empty() {
          edit tender = tenders[position % tenders.size]
          tender.closes_at += day * days
          expect put_off_to(admin, tender.path, tender.closes_at).status() == 200
        }
        :next_day => {
          wait(day)
          now = Clock.now()
          tenders.retain(tender => now < tender.closes_at)

          // The drawn steps seldom ask for a registration just after an original closing time.
          for number in Number.all {
            if tenders.any(tender => tender.could_bid.any(held => held.1 == number)) {
              expect record_as(admin, newcomer, number.name.upper_ascii()).status() == 409
            }
          }
        }
        :crash => {
          kill()
          start([])
        }
      }
    }

    for (holder, number) in register + retired {
      shown = record_of(accounts[Int(holder)])
      expect shown.text_at("registration") == number.name.upper_ascii()
      expect shown.json_at("retired") == "{retired.has((holder, number))}"
    }
  })
}
