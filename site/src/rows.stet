// Takes a row out of one of the form's lists, and puts it back.
import ./form { DeviceEntry, Form, PipeEntry, PointEntry }

pub type RowKind = point | pipe | device
pub type Row = point(PointEntry) | pipe(PipeEntry) | device(DeviceEntry)

// Returns none if the row has gone, as it may have if another tab removed it.
pub fn take_out(edit form: Form, kind: RowKind, at: Size) -> Row? {
  match kind {
    :point if at < form.points.size => :point(form.points.remove(at))
    :pipe if at < form.pipes.size => :pipe(form.pipes.remove(at))
    :device if at < form.devices.size => :device(form.devices.remove(at))
    else => none
  }
}

// The list may have become shorter meanwhile, and then the row goes at its end.
pub fn put_back(edit form: Form, row: Row, at: Size) {
  match row {
    :point(point) => form.points.insert(min(at, form.points.size), point)
    :pipe(pipe) => form.pipes.insert(min(at, form.pipes.size), pipe)
    :device(device) => form.devices.insert(min(at, form.devices.size), device)
  }
}

// Several can be on offer to put back, so each is told apart by what she typed in it.
pub fn Row.title(self) -> Text {
  match self {
    :point(point) if not point.flow.is_blank() => "The point at {point.flow}"
    :point(_) => "A point"
    :pipe(pipe) if not pipe.name.is_blank() => "“{pipe.name}”"
    :pipe(_) => "A pipe"
    :device(device) if not device.name.is_blank() => "“{device.name}”"
    :device(_) => "A piece of equipment"
  }
}
