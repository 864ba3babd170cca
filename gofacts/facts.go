package gofacts

// These types mirror those in src/facts.stet, which says what each field means.

type Position struct {
	File   string
	Line   int
	Column int
}

type Problem struct {
	At      Position
	Message string
}

type StepKind int

const (
	Field StepKind = iota
	ArrayElement
	Pointer
	SliceElement
	MapElement
)

type Step struct {
	Kind  StepKind
	Name  string // of a field
	Index *int   // of an array element
}

type Use string

const (
	Read    Use = "read"
	Write   Use = "write"
	Update  Use = "update"
	Address Use = "address"
)

type Holder string

const (
	Receiver  Holder = "receiver"
	Parameter Holder = "parameter"
	Memory    Holder = "memory"
	Map       Holder = "map"
	Interface Holder = "interface"
	Getter    Holder = "getter"
	Elsewhere Holder = "elsewhere"
	Library   Holder = "library"
)

type Loop struct {
	Collection string
	Key        string
	IsArray    bool
}

type Link struct {
	Variable int
	Path     []Step
	Node     int
}

type Container struct{ Variable, Node int }

type SharedVariable struct {
	Name string
	Node int
}

type Span struct{ From, To int }

type Name struct {
	Text  string
	Block Span
	Start int
}

type Place struct {
	Name Name
	Path []Step
}

type Destination struct {
	Variable Name
	Key      *Name
	Names    []Name
	Place    *Place
	Indexes  []Place
	PickedAt int
}

type Change string

const (
	Declaration Change = "declaration"
	Renewal     Change = "renewal"
	Replacement Change = "replacement"
	Revision    Change = "revision"
	Extension   Change = "extension"
)

type Subscript struct {
	Depth int
	Name  Name
}

type Mutation struct {
	Node       int
	Place      Place
	Subscripts []Subscript
	Change     Change
	Stored     *Name
}

type Closure struct {
	Fork, LastNode int
	IsGoroutine    bool
}

type Statement struct {
	Span     Span
	LastNode int
	HasRoom  bool
}

type Origin struct {
	Holder          Holder
	Original        string
	IsRepeatable    bool
	IsElement       bool
	Loop            *Loop
	TakenFrom       *Link
	Containers      []Container
	SharedVariables []SharedVariable
	Destination     *Destination
}

// An Action is a Bind, an Access, a Call or a Handover.
type Action any

type Bind struct{ Origin *Origin }

type Access struct {
	Use  Use
	Path []Step
	Text string
}

type Nodes struct{ From, To int }

type Call struct {
	At          Position
	Callee      Position
	Parameter   int
	Path        []Step
	Text        string
	IsForEffect bool
	Preceding   []Nodes
}

type Handover struct {
	Callee    Position
	Parameter int
	Path      []Step
	Text      string
}

type Event struct {
	Node         int
	Line, Column int
	IsDelayed    bool
	IsMarked     bool
	Action       Action
	Statement    *Statement
}

type Variable struct {
	Name          string
	TypeName      string
	Events        []Event
	WholeUses     []int
	Substitutions []int
	Parameter     *int
}

type Function struct {
	At        Position
	Variables []Variable
	Next      [][]int
	Names     []Name
	Mutations []Mutation
	Closures  []Closure
}

type RelianceKind string

const (
	Assignment   RelianceKind = "assignment"
	Comparison   RelianceKind = "comparison"
	Assertion    RelianceKind = "assertion"
	TypeArgument RelianceKind = "type_argument"
	NoAddress    RelianceKind = "no_address"
)

type Reliance struct {
	At       Position
	Kind     RelianceKind
	Text     string
	From, To string
	Methods  []Position
}

type Facts struct {
	Problem   *Problem
	Functions []Function
	Reliances []Reliance
}
