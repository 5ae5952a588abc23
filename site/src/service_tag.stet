import icons { Icon }
import ../../share/tariff { Service }

// A service's name, in the color that its vehicles are painted.
pub view ServiceTag(service: Service) {
  <span class="service"><ServiceIcon service={service}/> {service.label}</span>
}

pub view ServiceIcon(service: Service) {
  <span class="service-icon service-{service.name}">
    <Icon name={if service is :cable { icons.cable_car } else { icons.bus_front }}/>
  </span>
}
