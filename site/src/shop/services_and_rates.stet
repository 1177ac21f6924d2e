// The changes that the seller can make to his services and their rates.
part of shop

pub fn Shop.service(self, id: Int?) -> read Service? { @services.first_where(it => it.id == id) }

pub fn Shop.boxes_of(self, service_id: Int) -> List<Carton> {
  @cartons.filter(carton => carton.owner == service_id)
}

// Replaces the service with the same id, but for its table and divisor, or else adds it under a new
// id. Returns false, and changes nothing, if another service has the name.
pub fn Shop.save_service(edit self, service: Service) -> Bool {
  spec before = old @services
  claim if (old self).is_well_formed() { @is_well_formed() }
  claim result == every other in before {
    other.id == service.id or unicode.name_key(other.name) != unicode.name_key(service.name)
  }

  claim result or identical(self, old self)
  claim if result {
    any saved in @services {
      saved == Service { ..service, id: saved.id, rates: saved.rates, divisor: saved.divisor }
    }
  }

  claim @services.size == before.size + Int(result and not is_none_or_in(service.id, before))
  claim every at, was in before {
    @services[at] == was
      or (was.id == service.id
        and @services[at] == Service { ..service, rates: was.rates, divisor: was.divisor })
  }

  claim every added in @services[before.size..] { added.rates.is_empty() and added.divisor == 166 }
  claim identical(self, Shop { ..old self, services: @services })

  name = unicode.name_key(service.name)
  if @services.any(it => it.id != service.id and unicode.name_key(it.name) == name) { return false }
  match @services.find_where(it => it.id == service.id) {
    some(at) => {
      @services[at] = Service {
        ..service,
        rates: copy @services[at].rates,
        divisor: @services[at].divisor,
      }
    }
    none => {
      id = id_after(@services.map(it => it.id))
      @services.push(Service { ..service, id, rates: [], divisor: usual_divisor })
    }
  }

  true
}

pub fn Shop.can_remove_service(self, id: Int) -> Bool {
  claim result
    == ((any other in @services { other.id != id })
      and every carton in @cartons { carton.owner != id })

  @services.any(other => other.id != id) and @boxes_of(id).is_empty()
}

// Does nothing to the last service, or to one that has boxes.
pub fn Shop.remove_service(edit self, id: Int) {
  claim if (old self).is_well_formed() { @is_well_formed() }
  claim if old @can_remove_service(id) {
    @services == (old @services).filter(it => it.id != id)
      and @order.send_by == if old @order.send_by == id { none } else { old @order.send_by }
  } else {
    identical(self, old self)
  }

  claim identical(self, Shop {
    ..old self,
    services: @services,
    order: Order { ..old @order, send_by: @order.send_by },
  })

  if not @can_remove_service(id) { return }
  @services.retain(service => service.id != id)
  if @order.send_by == id { @order.send_by = none }
}

pub fn Shop.set_divisor(edit self, service_id: Int, divisor: Divisor) {
  claim if (old self).is_well_formed() { @is_well_formed() }
  claim identical(self, Shop { ..old self, services: @services })
  claim @services.size == old @services.size and every at, was in old @services {
    @services[at] == if was.id == service_id { Service { ..was, divisor } } else { was }
  }

  for edit service in @services {
    if service.id == service_id { service.divisor = divisor }
  }
}

// There are none if another tab has removed the service.
pub fn Shop.rates_of(self, service_id: Int) -> List<Rate> {
  at = @services.find_where(it => it.id == service_id) else return []
  @services[at].rates
}

// A paste changes several rows at once. Returns false, and changes none, if two rows would end up
// with the same limit.
pub fn Shop.save_rates(edit self, service_id: Int, changed: [Rate]) -> Bool {
  spec before = old @rates_of(service_id)
  claim if (old self).is_well_formed() { @is_well_formed() }
  claim result or identical(self, old self)
  claim @rates_of(service_id).size >= before.size and every at, was in before {
    now = @rates_of(service_id)[at]
    now == was or (now.id == was.id and changed.has(now))
  }

  claim @differs_only_in_rates(old self, service_id)

  var rates = @rates_of(service_id)
  for rate in changed {
    invariant if @is_well_formed() { are_ids(rates.map(it => it.id)) }

    match rates.find_where(it => it.id == rate.id) {
      some(at) => rates[at] = rate
      none => rates.push(Rate { ..rate, id: id_after(rates.map(it => it.id)) })
    }
  }

  if not are_distinct(rates.map(rate => rate.up_to.units)) { return false }
  @set_rates(service_id, rates)
  true
}

// A row keeps the id that its weight had, and no other weight gets that id. So an edit that's under
// way in another tab can't land on the wrong weight.
pub fn Shop.replace_rates(edit self, service_id: Int, pasted: PastedTable) {
  claim if (old self).is_well_formed() { @is_well_formed() }
  claim if (old self).is_well_formed() {
    keeps_ids(@rates_of(service_id), old @rates_of(service_id))
  }

  claim if is_none_or_in(service_id, old @services) {
    now = @rates_of(service_id)
    now.size == pasted.rates.size
      and every at, rate in pasted.rates { now[at] == Rate { ..rate, id: now[at].id } }
  }

  claim @differs_only_in_rates(old self, service_id)

  before = @rates_of(service_id)
  var rates = List<Rate>(), ids = before.map(it => it.id)
  for at, rate in pasted.rates {
    invariant rates.size == at and every done in 0..at {
      rates[done] == Rate { ..pasted.rates[done], id: rates[done].id }
    }

    invariant every was in before { ids.has(was.id) } and every row in rates { ids.has(row.id) }
    invariant if @is_well_formed() { are_ids(rates.map(it => it.id)) and keeps_ids(rates, before) }

    id = before.first_where(it => it.up_to == rate.up_to)?.id else id_after(ids)
    ids.push(id)
    rates.push(Rate { ..rate, id })
  }

  @set_rates(service_id, rates)
}

spec fn keeps_ids(rates: [Rate], before: [Rate]) -> Bool {
  every rate in rates {
    every was in before { (rate.id == was.id) == (rate.up_to == was.up_to) }
  }
}

pub fn Shop.remove_rate(edit self, service_id: Int, id: Int) {
  claim if (old self).is_well_formed() { @is_well_formed() }
  claim every rate: Rate {
    @rates_of(service_id).has(rate) == ((old @rates_of(service_id)).has(rate) and rate.id != id)
  }

  claim @differs_only_in_rates(old self, service_id)

  @set_rates(service_id, @rates_of(service_id).filter(rate => rate.id != id))
}

fn Shop.set_rates(edit self, service_id: Int, rates: List<Rate>) {
  claim if (old self).is_well_formed() and is_table(rates) { @is_well_formed() }
  claim @differs_only_in_rates(old self, service_id)
  claim if is_none_or_in(service_id, old @services) {
    @rates_of(service_id) == rates
  } else {
    identical(self, old self)
  }

  at = @services.find_where(it => it.id == service_id) else return
  @services[at].rates = rates
}

spec fn Shop.differs_only_in_rates(self, was: Shop, service_id: Int) -> Bool {
  identical(self, Shop { ..was, services: @services })
    and @services.size == was.services.size
    and every at, before in was.services {
      @services[at] == before
        or (before.id == service_id
          and @services[at] == Service { ..before, rates: @services[at].rates })
    }
}
