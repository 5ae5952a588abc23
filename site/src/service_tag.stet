import icons { Icon }
import ../../share/taps { Tap, clock_text }
import ../../share/tariff { Service }

// A service's name, in the color that its vehicles are painted.
pub view ServiceTag(service: Service) {
  <span class="service">
    <ServiceIcon service={service}/> <span class="service-label">{service.label}</span>
  </span>
}

pub view ServiceIcon(service: Service) {
  <span class="service-icon service-{service.name}">
    <Icon name={if service is :cable { icons.cable_car } else { icons.bus_front }}/>
  </span>
}

pub view TapTag(tap: Tap) {
  <span class="tap-name">
    <strong>{clock_text(tap.minute())}</strong> " " <ServiceTag service={tap.service}/>
  </span>
}
