alertctl mute {service} => alertctl unmute {service}
systemctl stop {unit...} => systemctl start {unit...}
systemctl stop {unit...} => systemctl restart {unit...}
