// What ends a run with an error. The step that fails words the message.
pub data Failure { message: LogLine }
