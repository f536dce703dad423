// A trip as it's saved.
import ../share/plans { Plan }

pub data Trip { driver_id: Text, plan: Plan }
