package main

import "firmsim"

// office has the counting methods under test. It sees only notices, and never the truth.
type office struct {
	// How many registrations bear each date, repeats included.
	received map[firmsim.Month]int64
	// The place and the earliest date of each number's registration.
	openings map[firmsim.RegistrationID]occasion
	closures map[occasion]bool
}

type occasion struct {
	address firmsim.Address
	month   firmsim.Month
}

func newOffice() *office {
	return &office{
		received: map[firmsim.Month]int64{},
		openings: map[firmsim.RegistrationID]occasion{},
		closures: map[occasion]bool{},
	}
}

func (o *office) receive(notices []firmsim.Notice) {
	for _, notice := range notices {
		at := occasion{notice.Address, notice.Dated}
		switch notice.Kind {
		case firmsim.WorkplaceRegistered:
			o.received[notice.Dated]++
			if known, ok := o.openings[notice.Registration]; !ok || at.month < known.month {
				o.openings[notice.Registration] = at
			}
		case firmsim.WorkplaceDeregistered:
			o.closures[at] = true
		}
	}
}

// countOpenings counts the workplaces that opened in some months. The naive method counts every
// registration. The linked one drops repeats, and takes a closure and an opening at one address in
// one month for a change of owners.
func (o *office) countOpenings(first, last firmsim.Month) (naive, linked int64) {
	for month := first; month <= last; month++ {
		naive += o.received[month]
	}
	for _, at := range o.openings {
		if first <= at.month && at.month <= last && !o.closures[at] {
			linked++
		}
	}
	return naive, linked
}
