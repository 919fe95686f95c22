import calls { CallError }
import ./parts/frame { Frame, Missing }
import ./screens/requirements

view NotFound(error: CallError) at else in Frame { <Missing what="page"/> }
