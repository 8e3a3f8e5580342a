// What's claimed of the decisions. None of this runs, and none of it uses the code that applies
// them.
part of outcome

import ./machines

// The finding's machine was seen with this identifier, on any date.
spec fn had(identifier: Identifier, finding: Finding, audit: Audit) -> Bool {
  finding.machine < audit.fleet.machines.size
    and any at in audit.fleet.machines[finding.machine].sightings {
      at < audit.rows.sightings.size and audit.rows.sightings[at].identifiers.has(identifier)
    }
}

spec fn begins_with(whole: Identifier, start: Identifier) -> Bool {
  whole.kind == start.kind and whole.value.starts_with(start.value)
}

spec fn has_private_digit(address: Text) -> Bool {
  address.size > 1 and address[1] is '2' | '6' | 'a' | 'e'
}

spec fn had_only_private_addresses(finding: Finding, audit: Audit) -> Bool {
  any identifier: Identifier {
    had(identifier, finding, audit) and identifier.kind == :address
  }
    and every identifier: Identifier {
      if had(identifier, finding, audit) {
        identifier.kind != :serial
          and (identifier.kind != :address or has_private_digit(identifier.value))
      }
    }
}

spec fn matches(pattern: Pattern, finding: Finding, audit: Audit) -> Bool {
  not has_entry(finding.machine, audit.rows) and match pattern {
    :exact(identifier) =>
      had(identifier, finding, audit) and not audit.fleet.discounted.has(identifier)
    :prefix(start) => finding.possible_entry is none and any identifier: Identifier {
      had(identifier, finding, audit) and begins_with(identifier, start)
    }
    :private_addresses =>
      finding.possible_entry is none and had_only_private_addresses(finding, audit)
  }
}

spec fn is_about(tag: Text, finding: Finding, audit: Audit) -> Bool {
  audit.rows.entries.get(finding.machine) is some(entry) and entry.tag_key == tag
}

spec fn fits(ruling: Ruling, finding: Finding, audit: Audit) -> Bool {
  match ruling {
    :away(tag) => is_about(tag, finding, audit) and finding.verdict == :missing
    :lent(tag, site) => is_about(tag, finding, audit)
      and finding.verdict == :relocated
      and audit.last_seen(finding)?.site.key == site
    :kept(tag) => is_about(tag, finding, audit) and finding.verdict == :retired_in_use
    :checked(tag) => is_about(tag, finding, audit) and finding.verdict is :unconfirmed(_)
    :guest(pattern, none) => matches(pattern, finding, audit)
    :guest(pattern, some(site)) =>
      matches(pattern, finding, audit) and was_seen_at(site, finding, audit)
    :shared(_) => false
  }
}

spec fn is_allowed_at(site: Text, finding: Finding, decisions: [Decision], audit: Audit) -> Bool {
  any decision in decisions {
    decision.is_in_force(audit.period)
      and decision.ruling is :guest(pattern, allowed)
      and matches(pattern, finding, audit)
      and (allowed is none or allowed == site)
  }
}

// A decision that hasn't lapsed fits the finding. A machine with no entry also has to be allowed at
// every site where it was seen in the period.
spec fn should_be_set_aside(finding: Finding, decisions: [Decision], audit: Audit) -> Bool {
  any decision in decisions {
    decision.is_in_force(audit.period) and fits(decision.ruling, finding, audit)
  }
    and (has_entry(finding.machine, audit.rows) or every site: Text {
      if was_seen_at(site, finding, audit) { is_allowed_at(site, finding, decisions, audit) }
    })
}

// The decision is one of those that the finding is set aside by.
spec fn is_ground(
  decision: Decision,
  finding: Finding,
  decisions: [Decision],
  audit: Audit,
) -> Bool {
  decision.is_in_force(audit.period)
    and fits(decision.ruling, finding, audit)
    and should_be_set_aside(finding, decisions, audit)
}

spec fn is_used(decision: Decision, decisions: [Decision], audit: Audit) -> Bool {
  if decision.ruling is :shared(identifier) {
    decision.is_in_force(audit.period)
      and not sharing.is_dock_address(identifier, audit.rows)
      and any row: Size { audit.rows.carries(row, identifier) }
  } else {
    any finding in audit.findings { is_ground(decision, finding, decisions, audit) }
  }
}

// All that the audit was told of the decisions is the `shared` ones that haven't lapsed, and it
// obeyed those.
spec fn is_audit_under(decisions: [Decision], audit: Audit) -> Bool {
  every identifier: Identifier {
    audit.rows.ruled_shared.has(identifier)
      == is_ruled(:shared(identifier), decisions, audit.period)
  } and machines.is_grouping_of(audit.fleet, audit.rows)
}
