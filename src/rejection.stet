// Why a request was refused. The client is sent `ERR` and the case's name, and nothing changes.
pub type Rejection = unknown_command | bad_arguments
