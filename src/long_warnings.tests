import ../share/child { Child }
import ../share/limits { Limits }

// This Maya is warned of everything.
pub const maya = Child { name: "Maya", limits: Limits.strictest(30), what_helps: "" }
