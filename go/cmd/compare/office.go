package main

import "firmsim"

// office has the counting methods under test. It sees only notices, and never the truth.
type office struct {
	// How many registrations bear each date, repeats included.
	received map[firmsim.Month]int64
	// The place and the earliest date of each number's registration.
	openings map[firmsim.RegistrationID]occasion
	// The oldest number that was deregistered at each place and date.
	closures map[occasion]firmsim.RegistrationID
}

type occasion struct {
	address firmsim.Address
	month   firmsim.Month
}

func newOffice() *office {
	return &office{
		received: map[firmsim.Month]int64{},
		openings: map[firmsim.RegistrationID]occasion{},
		closures: map[occasion]firmsim.RegistrationID{},
	}
}

func (o *office) receive(notices []firmsim.Notice) {
	for _, notice := range notices {
		at := occasion{notice.Address, notice.Dated}
		switch notice.Kind {
		case firmsim.WorkplaceRegistered:
			o.received[notice.Dated]++
			if known, ok := o.openings[notice.Registration]; !ok || at.month < known.month {
				o.openings[notice.Registration] = at
			}
		case firmsim.WorkplaceDeregistered:
			if known, ok := o.closures[at]; !ok || notice.Registration < known {
				o.closures[at] = notice.Registration
			}
		}
	}
}

// countOpenings counts the workplaces that opened in some months. The naive method counts every
// registration. The linked one drops repeats, and takes an opening for a change of owners if an
// older number closed at its address in the same month.
func (o *office) countOpenings(first, last firmsim.Month) (naive, linked int64) {
	for month := first; month <= last; month++ {
		naive += o.received[month]
	}
	for number, at := range o.openings {
		closed, ok := o.closures[at]
		isSale := ok && closed < number
		if first <= at.month && at.month <= last && !isSale {
			linked++
		}
	}
	return naive, linked
}
