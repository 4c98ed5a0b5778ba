// The two scales that everything on the chart of curves is placed by.
import ../study
import ./scales { LogScale, ScoreScale }

pub live x = LogScale.over(study.budgets.first() else 1, study.budgets.last() else 300)
pub live y = ScoreScale.over(study.curves.flat_map(curve => curve.points))
