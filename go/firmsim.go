// Package firmsim evolves a fictional economy of firms and workplaces. Each month it gives the
// late, imperfect notices that a statistics office would receive, and the truth beside them.
package firmsim

// #cgo LDFLAGS: ${SRCDIR}/lib/libfirmsim.a
// #include <stdlib.h>
// #include "lib/firmsim.h"
//
// // All that the library writes has to be in C's memory. It keeps pointers to its heap, and it
// // leaves stray bytes in the unused parts of a result, which Go's collector would take for pointers.
// // So read a result where it lies, and never copy one to a Go variable.
// typedef struct {
//   firmsim_Heap heap;
//   firmsim_Simulation handle;
//   firmsim_SimulationOrInvalidSetting started;
//   firmsim_Report report;
//   firmsim_FirmRecordOrNone firm;
//   firmsim_WorkplaceOrNone workplace;
//   firmsim_RegistrationOrNone registration;
// } State;
import "C"

import (
	_ "embed"
	"errors"
	"fmt"
	"runtime"
	"sync"
	"unsafe"
)

// Go's cache doesn't look at an archive in LDFLAGS. This makes it notice each new build.
//
//go:embed lib/libfirmsim.a
var _ string

var (
	// ErrUnknown means that nothing has ever had that identifier.
	ErrUnknown = errors.New("firmsim: unknown identifier")
	// ErrClosed means that the simulation was closed, by Close or by a call that was stopped.
	ErrClosed = errors.New("firmsim: the simulation is closed")
	// ErrOutOfMemory means that a call went over Settings.MemoryLimit, or was refused memory. That
	// closes the simulation.
	ErrOutOfMemory = errors.New("firmsim: out of memory")
)

// A call into C holds a thread, and Go ends a process that has 10,000. So each call takes a turn, and
// the rest wait without a thread. There are enough that a lookup seldom waits for other runs' months.
var turns = make(chan struct{}, max(256, 2*runtime.NumCPU()))

func takeTurn() { turns <- struct{}{} }
func endTurn()  { <-turns }

// Simulation is one run. Goroutines may share it, and any number of runs can go side by side. What its
// methods return is the caller's own, and stays valid after Close.
type Simulation struct {
	mutex sync.Mutex
	state *C.State // This is nil once it's closed.
}

// Report is one month's output.
type Report struct {
	Month Month
	// What the office received in this month, in no meaningful order.
	Notices []Notice
	Truth   Truth
}

// New starts a simulation, which the caller has to Close. A bad setting gives a *SettingError.
func New(settings Settings) (*Simulation, error) {
	if err := checkRates(settings.Shocks); err != nil {
		return nil, err
	}
	state := newState()
	if state == nil {
		return nil, ErrOutOfMemory
	}
	state.heap.limit = C.size_t(settings.MemoryLimit)
	s := &Simulation{state: state}

	var pinner runtime.Pinner
	defer pinner.Unpin()
	lent := toSettings(settings, &pinner)
	result := &state.started
	err := s.call(func(state *C.State) C.firmsim_TryStatus {
		return C.firmsim_try_Simulation_new(&state.heap, &lent, result)
	})
	if err != nil {
		return nil, err
	}
	if result.kind != C.firmsim_SimulationOrInvalidSetting_ok {
		defer s.Close()
		return nil, fromInvalidSetting((*C.firmsim_InvalidSetting)(unsafe.Pointer(&result.anon0)))
	}
	state.handle = *(*C.firmsim_Simulation)(unsafe.Pointer(&result.anon0))
	return s, nil
}

func newState() *C.State {
	takeTurn()
	defer endTurn()
	return (*C.State)(C.calloc(1, C.sizeof_State))
}

// NextMonth runs a month. The first call gives month 0, in which the starting firms appear, with
// notices that are exact and on time.
func (s *Simulation) NextMonth() (report Report, err error) {
	err = s.call(func(state *C.State) C.firmsim_TryStatus {
		result := &state.report
		status := C.firmsim_try_Simulation_next_month(&state.heap, &state.handle, result)
		if status != C.firmsim_RETURNED {
			return status
		}
		report = fromReport(result)
		return C.firmsim_try_drop_Report(&state.heap, result)
	})
	return report, err
}

// Firm returns the truth about a firm, open or not.
func (s *Simulation) Firm(id FirmID) (firm Firm, err error) {
	err = s.lookUp(func(state *C.State) (C.firmsim_TryStatus, bool) {
		result := &state.firm
		status := C.firmsim_try_Simulation_firm(&state.heap, &state.handle, C.int64_t(id), result)
		if status != C.firmsim_RETURNED || !result.is_some {
			return status, false
		}
		firm = fromFirm(&result.value)
		return C.firmsim_try_drop_FirmRecordOrNone(&state.heap, result), true
	})
	return firm, err
}

// Workplace returns the truth about a workplace, open or not.
func (s *Simulation) Workplace(id WorkplaceID) (workplace Workplace, err error) {
	err = s.lookUp(func(state *C.State) (C.firmsim_TryStatus, bool) {
		result := &state.workplace
		status := C.firmsim_try_Simulation_workplace(&state.heap, &state.handle, C.int64_t(id), result)
		if status != C.firmsim_RETURNED || !result.is_some {
			return status, false
		}
		workplace = fromWorkplace(id, &result.value)
		return status, true
	})
	return workplace, err
}

// Registration returns the truth about a registration number.
func (s *Simulation) Registration(id RegistrationID) (registration Registration, err error) {
	err = s.lookUp(func(state *C.State) (C.firmsim_TryStatus, bool) {
		result := &state.registration
		status := C.firmsim_try_Simulation_registration(&state.heap, &state.handle, C.int64_t(id), result)
		if status != C.firmsim_RETURNED || !result.is_some {
			return status, false
		}
		registration = fromRegistration(&result.value)
		return status, true
	})
	return registration, err
}

// lookUp is like call, but gives ErrUnknown if the library answers that there's no such record. A
// simulation that's closed, or a call that's stopped, finds nothing either, but keeps its own error.
func (s *Simulation) lookUp(find func(*C.State) (status C.firmsim_TryStatus, found bool)) error {
	var found bool
	err := s.call(func(state *C.State) (status C.firmsim_TryStatus) {
		status, found = find(state)
		return status
	})
	if err == nil && !found {
		return ErrUnknown
	}
	return err
}

// Close frees the simulation's memory. It's safe to call it again.
func (s *Simulation) Close() {
	s.mutex.Lock()
	defer s.mutex.Unlock()
	takeTurn()
	defer endTurn()
	s.free()
}

func (s *Simulation) free() {
	if s.state != nil {
		C.firmsim_free_heap(&s.state.heap)
		C.free(unsafe.Pointer(s.state))
		s.state = nil
	}
}

// call runs library calls under the lock. One that's stopped loses the heap, and so the simulation.
func (s *Simulation) call(run func(*C.State) C.firmsim_TryStatus) error {
	s.mutex.Lock()
	defer s.mutex.Unlock()
	if s.state == nil {
		return ErrClosed
	}
	takeTurn()
	defer endTurn()

	// Why a call stopped belongs to the thread, so stay on one.
	runtime.LockOSThread()
	defer runtime.UnlockOSThread()
	status := run(s.state)
	if status == C.firmsim_RETURNED {
		return nil
	}
	defer s.free()
	if status == C.firmsim_OUT_OF_MEMORY {
		return ErrOutOfMemory
	}
	return fmt.Errorf("firmsim: internal error: %s", C.GoString(C.firmsim_stopped()))
}
