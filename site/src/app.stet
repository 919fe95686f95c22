import calls { CallError }
import widgets/dialog
import ./parts/frame { Frame, Missing }
import ./screens/case_detail
import ./screens/case_editor
import ./screens/cases
import ./screens/group_editor
import ./screens/groups
import ./screens/requirements
import ./screens/results
import ./screens/run
import ./store

// This is the one call that erases results.
claim before store.replace_everything(_) { dialog.confirm returned true }

view NotFound(_error: CallError) at else in Frame { <Missing what="page"/> }
