package main

import "firmsim"

// office has the counting methods under test. It sees only notices, and never the truth.
type office struct {
	openings map[firmsim.Month][]firmsim.Notice
	closures map[vacancy]bool
}

type vacancy struct {
	address firmsim.Address
	month   firmsim.Month
}

func newOffice() *office {
	return &office{map[firmsim.Month][]firmsim.Notice{}, map[vacancy]bool{}}
}

func (o *office) receive(notices []firmsim.Notice) {
	for _, notice := range notices {
		switch notice.Kind {
		case firmsim.WorkplaceRegistered:
			o.openings[notice.Dated] = append(o.openings[notice.Dated], notice)
		case firmsim.WorkplaceDeregistered:
			o.closures[vacancy{notice.Address, notice.Dated}] = true
		}
	}
}

// countOpenings counts the workplaces that opened in some months. The naive method counts every
// registration. The linked one drops repeats, and takes a closure and an opening at one address in
// one month for a change of owners.
func (o *office) countOpenings(first, last firmsim.Month) (naive, linked int64) {
	seen := map[firmsim.RegistrationID]bool{}
	for month := first; month <= last; month++ {
		for _, notice := range o.openings[month] {
			naive++
			if !seen[notice.Registration] && !o.closures[vacancy{notice.Address, month}] {
				linked++
			}
			seen[notice.Registration] = true
		}
	}
	return naive, linked
}
