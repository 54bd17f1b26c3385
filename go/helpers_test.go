package firmsim

// This file has the helpers that more than one file of tests uses.

import (
	"errors"
	"reflect"
	"regexp"
	"strings"
	"testing"
)

// ---- Settings ----

// soleTraders returns an industry of one-person firms, to which nothing happens.
func soleTraders(firms int64) Industry {
	return Industry{Firms: firms, MeanWorkplaces: 1, MeanEmployees: 1, MeanNewEmployees: 1, MaxEmployees: 1}
}

// shops is like soleTraders, but its workplaces start with this mean staff, and have this maximum.
func shops(firms int64, mean float64, most int64) Industry {
	industry := soleTraders(firms)
	industry.MeanEmployees, industry.MaxEmployees = mean, most
	return industry
}

// economyOf returns settings with these industries, seed 1 and perfect reporting.
func economyOf(industries ...Industry) Settings {
	return Settings{Seed: 1, Industries: industries, MainIndustryMonths: 1}
}

// busy returns settings in which every kind of event is common.
func busy() Settings {
	industry := Industry{
		Firms: 60, MeanWorkplaces: 2, MeanEmployees: 5, MeanNewEmployees: 3, MaxEmployees: 90,
		Volatility: 0.3, Birth: 0.05, Death: 0.03, Merger: 0.04, Acquisition: 0.1, Buyout: 0.03,
		SpinOff: 0.06, BranchOpening: 0.04, BranchClosure: 0.06, Diversification: 0.5,
		AddressReuse: 0.5,
	}
	return Settings{Seed: 7, Industries: []Industry{industry, industry}, MainIndustryMonths: 3}
}

// onlyIn returns shocks that make a rate 0 outside the months from first to last.
func onlyIn(rate Rate, first, last Month) []Shock {
	shocks := []Shock{{Rate: rate, First: last + 1, Last: 1000, Size: 0}}
	if first > 1 {
		shocks = append(shocks, Shock{Rate: rate, First: 1, Last: first - 1, Size: 0})
	}
	return shocks
}

// ---- Runs and their reports ----

func must[T any](value T, err error) T {
	if err != nil {
		panic(err)
	}
	return value
}

func errorOf[T any](_ T, err error) error { return err }

// run returns the reports from month 0 to the last, and the simulation, which is open until the test ends.
func run(t *testing.T, settings Settings, last Month) (*Simulation, []Report) {
	simulation := must(New(settings))
	t.Cleanup(simulation.Close)
	reports := make([]Report, last+1)
	for i := range reports {
		reports[i] = must(simulation.NextMonth())
	}
	return simulation, reports
}

// watch shows each report from month 0 to the last. Unlike run, it doesn't keep them.
func watch(settings Settings, last Month, see func(Report)) {
	simulation := must(New(settings))
	defer simulation.Close()
	for range last + 1 {
		see(must(simulation.NextMonth()))
	}
}

func eventsOf[E Event](reports ...Report) (events []E) {
	for _, report := range reports {
		for _, event := range report.Truth.Events {
			if e, ok := event.(E); ok {
				events = append(events, e)
			}
		}
	}
	return events
}

// monthly returns one figure from each report.
func monthly[T any](reports []Report, figure func(Report) T) (figures []T) {
	for _, report := range reports {
		figures = append(figures, figure(report))
	}
	return figures
}

func noticeCount(r Report) int { return len(r.Notices) }

// ---- Checks ----

func expectEqual(t *testing.T, got, want any) {
	t.Helper()
	if !reflect.DeepEqual(got, want) {
		t.Fatalf("got %+v, want %+v", got, want)
	}
}

func expectBetween[T int64 | float64](t *testing.T, name string, got, low, high T) {
	t.Helper()
	if !(low <= got && got <= high) {
		t.Fatalf("%s is %v, want from %v to %v", name, got, low, high)
	}
}

func expectRefused(t *testing.T, settings Settings, name string) {
	t.Helper()
	var refusal *SettingError
	if _, err := New(settings); !errors.As(err, &refusal) || refusal.Name != name {
		t.Errorf("got %v, want an error about %s", err, name)
	}
}

// expectFieldsChecked spoils each number of a part of the settings in turn. The name in the error
// shows that it reached the library's field of that name.
func expectFieldsChecked(t *testing.T, prefix string, part func(*Settings) any) {
	sample := busy()
	for i := range reflect.TypeOf(part(&sample)).Elem().NumField() {
		settings := busy()
		fields := reflect.ValueOf(part(&settings)).Elem()
		if !fields.Field(i).CanInt() && !fields.Field(i).CanFloat() {
			continue
		}
		fields.Field(i).Set(reflect.ValueOf(-2).Convert(fields.Field(i).Type()))
		expectRefused(t, settings, prefix+snakeCase(fields.Type().Field(i).Name))
	}
}

// snakeCase gives the library's name for a Go field.
func snakeCase(name string) string {
	return strings.ToLower(regexp.MustCompile(`\B[A-Z]`).ReplaceAllString(name, "_$0"))
}
